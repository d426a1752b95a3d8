stet 55 sha384:26ddffcae810c9e652173bd82c143449b901fbec22662ef3d37be99e9c436ea6b13803723d2f2c6d0cbd96cded67af8a

// All that this program may access. If its code needs more, stet check says what to add.
// A rescue goes beside the chart's file, in any folder, and no narrower line allows that. The claims
// in src/main.stet say which functions may write, and those in src/saving.stet that only the chart's
// own file is replaced.
limits src/main.stet
  may edit anything
