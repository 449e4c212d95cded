stet 55 sha384:26ddffcae810c9e652173bd82c143449b901fbec22662ef3d37be99e9c436ea6b13803723d2f2c6d0cbd96cded67af8a

// All that this program may access. If its code needs more, stet check says what to add.
limits src/main.stet
  may edit args
  may run nothing
  only src/save_file may use files
  // The café's number is public, so a screen could work the secrets out again from it.
  only src/game may use src/season.deal_tastes, src/dealer.deal_day
  only src/main, src/record may use src/game.Game.new
  // This charges for a repeat, which is only right for one in an older file.
  only src/record may use src/game.Game.replay_saved_try
