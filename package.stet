stet 55 sha384:26ddffcae810c9e652173bd82c143449b901fbec22662ef3d37be99e9c436ea6b13803723d2f2c6d0cbd96cded67af8a

// All that this program may access. If its code needs more, stet check says what to add.
limits src/main.stet
  // A field book and a file of heights are wherever the user says that they are.
  may edit anything
  only src/typed_path may use system.any_path
  only src/book_file, src/heights_file may use src/typed_path.resolve
  only src/heights_file may use file_details.resolve_link
