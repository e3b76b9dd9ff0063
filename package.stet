stet 55 sha384:26ddffcae810c9e652173bd82c143449b901fbec22662ef3d37be99e9c436ea6b13803723d2f2c6d0cbd96cded67af8a

// All that this program may access. If its code needs more, stet check says what to add.
limits src/main.stet
  // It edits $1, $--export or mockups.txt, and makes $1.rescued, $1.rescued2 and so on. No narrower
  // line allows a name beside $1 in whatever folder that is, so src/main.stet claims the rest.
  may edit anything
  only src/design_file, src/export may use files
