stet 55 sha384:26ddffcae810c9e652173bd82c143449b901fbec22662ef3d37be99e9c436ea6b13803723d2f2c6d0cbd96cded67af8a

foreign src/holes trusted
foreign src/confinement trusted

// The user's config file chooses the folders and the programs, so these can't be listed here.
limits src/main.stet
  may edit anything
  may run anything
  only src/fence may use src/confinement.Confinement
