stet 55 sha384:26ddffcae810c9e652173bd82c143449b901fbec22662ef3d37be99e9c436ea6b13803723d2f2c6d0cbd96cded67af8a

// All that this program may access. If its code needs more, stet check says what to add.
limits src/main.stet
  may read /proc
  may read /proc/self/fd/0, /proc/self/fd/2  // They're only compared with the file for --report.
  may edit /proc/self/fd/1  // Opening a pipe needs this. Nothing is written.
  may edit /proc/self/fd/0  // Only a relay does, to fill its writer's pipe before closing it.
  may edit $--report
  may run sh -c *, $--shell -c *, /proc/self/exe --relay *, /proc/self/exe --look-at-input *, /proc/self/exe --look-at-output *
  only src/stage may use exec.any_program
