stet 55 sha384:26ddffcae810c9e652173bd82c143449b901fbec22662ef3d37be99e9c436ea6b13803723d2f2c6d0cbd96cded67af8a

// All that this program may access. If its code needs more, stet check says what to add.
limits src/main.stet
  // The notes go beside the measurement file, wherever that is, and a limit can't name that place.
  may edit anything
  only src/file_names, src/follower, src/notebook_file, src/practice, src/report_file may use files

limits test/run.stet
  may edit .
  may run $PROGRAM *
  only test/run may use files
