// Why a file couldn't be read or saved, in words for the inspector.
pub data Trouble { message: Text }
