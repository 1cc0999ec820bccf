stet 55 sha384:26ddffcae810c9e652173bd82c143449b901fbec22662ef3d37be99e9c436ea6b13803723d2f2c6d0cbd96cded67af8a

// All that this program may access. If its code needs more, stet check says what to add.
limits src/main.stet
  may read args, /etc/localtime, /usr/share/zoneinfo
  may edit $1, $2
  may run dd iflag=nocache count=0 status=none *

  // The claims about what's replaced are on these modules' calls.
  only src/stow, src/recall may use src/exchange.commit
  only src/exchange may use io.Folder.swap
  only src/page_cache may use programs

  // Its locks keep a run's output back.
  only src/locks may use io.Folder.lock, io.File.lock, io.lock
