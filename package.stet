stet 55 sha384:26ddffcae810c9e652173bd82c143449b901fbec22662ef3d37be99e9c436ea6b13803723d2f2c6d0cbd96cded67af8a

// All that this program may access. If its code needs more, stet check says what to add.
limits src/main.stet
  may listen on ($HOST or 127.0.0.1):($PORT or 8080)
  may connect to $DATABASE_URL

  // One file says which rows a statement can reach. Plain SQL can reach any.
  only src/access may use server/tables
  nobody may use db.unchecked

  // The public routes are all in one file, whose claims say what they reply.
  only src/readers may use http.Anyone.admit, http.IfSignedIn.admit, http.Visitor.admit

  // Anything else that reads a page has to allow for the holds that have ended since it was saved.
  only src/outlines may use src/pages.stored_slots, src/pages.load_slots
  only src/repairs may use src/outlines.stored, src/outlines.each_stored

  // One file may load facts without their words, and it keeps them where no card can use them.
  only src/outlines may use src/pages.load_facts

  // Whatever can change a page's lineup is lent out by one file, which settles that page.
  only src/repairs may use src/access.page_to_change, src/access.story_to_change, src/access.picture_to_change

  // One file decides when a story opens to readers.
  only src/openings may use src/access.open_stories, src/access.open_due_stories, src/access.schedule_stories, src/access.runs_for_editor
