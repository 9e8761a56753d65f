stet 55 sha384:26ddffcae810c9e652173bd82c143449b901fbec22662ef3d37be99e9c436ea6b13803723d2f2c6d0cbd96cded67af8a

// All that this program may access. If its code needs more, stet check says what to add.
limits src/main.stet
  may read anything
  may edit $--out, crashes, $TMPDIR, /tmp, /dev/pts
  may run anything
  only src/fixture, src/terminal may use system.any_path
  only src/cases may use system.Path.any_links
  only src/job, src/terminal may use programs
  only src/job may use exec.any_program, system.any_setting, ProcessControl
