stet 55 sha384:26ddffcae810c9e652173bd82c143449b901fbec22662ef3d37be99e9c436ea6b13803723d2f2c6d0cbd96cded67af8a

// All that this program may access. If its code needs more, stet check says what to add.
limits src/main.stet
  // The command and its arguments may name any file, which --save is compared with.
  may read anything
  may edit anything
  may listen on anything
  may run $1 *
  only src/child may use exec.any_program

  // Stet only lets a program receive a descriptor, as src/handover does from the tester's own
  // threads, if it may edit and listen anywhere. These lines take that back, though only the
  // compiler checks them.
  nobody may use Net.listen, Net.connect, Sockets.open
  only src/main may use files except files.read
  only src/handover may use network except network.io
