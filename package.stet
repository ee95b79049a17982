stet 55 sha384:26ddffcae810c9e652173bd82c143449b901fbec22662ef3d37be99e9c436ea6b13803723d2f2c6d0cbd96cded67af8a

// All that this program may access. If its code needs more, stet check says what to add.
// `.` is only there to find the working folder's path.
limits src/main.stet
  may read args, .
  may edit $--state, $--save, $HOME/.local/state/foldertext, $XDG_STATE_HOME/foldertext
  only src/list_file, src/places, src/state_file, src/survey may use files
