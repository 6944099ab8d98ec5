// Proves rule 16 of NOTES.md, which is why correcting a picture needn't settle any page.
part of layout

spec fn differ_only_in_picture_words(a: Facts, b: Facts) -> Bool {
  a.now == b.now and every id: StoryId {
    a.stories.has(id) == b.stories.has(id)
      and if a.stories.get(id) is some(one) and b.stories.get(id) is some(other) {
        without_picture_words(one) == without_picture_words(other)
      }
  }
}

spec fn without_picture_words(story: Story) -> Story {
  picture = story.picture else return story
  Story { ..story, picture: Picture { ..picture, caption: "", credit: "" } }
}

// The facts may be those of any later time, such as just after a reinstatement.
pub proof fn correcting_a_picture_changes_no_slot(slots: [Slot], facts: Facts, corrected: Facts) {
  require differ_only_in_picture_words(facts, corrected)
  claim line_up(slots, corrected) == line_up(slots, facts)

  // What settling records is also right for the old words, so no backup gains or loses a way back.
  claim every at, slot in slots {
    is_recorded(slot, line_up(slots, facts)[at], facts, settle(slots, corrected)[at].stand_ins)
  }

  only_eligibility_matters(slots, facts, corrected)
}
