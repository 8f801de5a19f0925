# chartwatch

Follows a gauge's growing measurement file in the terminal.
