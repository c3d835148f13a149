stet 55 sha384:26ddffcae810c9e652173bd82c143449b901fbec22662ef3d37be99e9c436ea6b13803723d2f2c6d0cbd96cded67af8a

// All that this program may access. If its code needs more, stet check says what to add.
limits src/main.stet
  // To find what killed saves left, it lists the folder of $--save, or of the file that it links to.
  may read anything
  may edit $--save

limits src/microscope.stet
  may read $--plan
  may edit $1

// This only calls lseek and posix_fadvise on a read-only descriptor. A sandbox would keep the whole
// program from starting on a kernel that has none, or for a scan in /dev/shm.
foreign src/probe trusted
