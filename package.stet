stet 55 sha384:26ddffcae810c9e652173bd82c143449b901fbec22662ef3d37be99e9c436ea6b13803723d2f2c6d0cbd96cded67af8a

// All that this program may access. If its code needs more, stet check says what to add.
limits src/main.stet
  may edit $1
  may read $2
  only src/journal/ may use files except files.read
  only src/journal/, src/crew/plans may use files.read

// The rigging rules. They import no other layer, and can't reach the outside world.
folder src/rigging restricted

// The journal's storage, which knows the rules and nothing of the command.
folder src/journal trusted

// The crew's command: its arguments, and the words that it answers in.
folder src/crew trusted
