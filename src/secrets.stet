// Proves that what readers get doesn't depend on a story that's withdrawn or held, or on a
// withdrawn picture. Nothing calls this. secrets.tests tries the same of the whole server.
part of cards

// The two may differ in any way in the stories that aren't public, even in whether they exist, and
// in the pictures that are withdrawn.
spec fn differ_only_in_secrets(a: Facts, b: Facts) -> Bool {
  every id: StoryId {
    is_eligible(a, :text, id) == is_eligible(b, :text, id)
      and if is_eligible(a, :text, id)
          and a.stories.get(id) is some(one)
          and b.stories.get(id) is some(other) {
            look_alike(one, other)
          }
  }
}

spec fn look_alike(one: Story, other: Story) -> Bool {
  one.headline == other.headline
    and (one.picture == other.picture
      or ((one.picture?.is_withdrawn else true) and (other.picture?.is_withdrawn else true)))
}

pub proof fn a_page_keeps_secrets(slots: [Slot], a: Facts, b: Facts) {
  require differ_only_in_secrets(a, b)
  claim of_page(slots, a) == of_page(slots, b)

  layout.only_eligibility_matters(slots, a, b)
  same_cards(slots, layout.line_up(slots, a), a, b, slots.size)
}

pub proof fn a_box_keeps_secrets(owner: StoryId, slots: [Slot], a: Facts, b: Facts) {
  require differ_only_in_secrets(a, b)
  claim of_box(owner, slots, a) == of_box(owner, slots, b)

  a_page_keeps_secrets(slots, without(a, owner), without(b, owner))
}

pub proof fn a_story_keeps_secrets(
  id: StoryId,
  body: Str,
  other_body: Str,
  one: Story,
  other: Story,
  now: Moment,
) {
  require is_public(one, now) == is_public(other, now)
  require if is_public(one, now) { look_alike(one, other) and body == other_body }
  claim of_story(id, body, one, now) == of_story(id, other_body, other, now)
}

// The cards for the first `count` slots.
spec fn cards_up_to(slots: [Slot], lineup: [StoryId?], facts: Facts, count: Int) -> [Card] {
  if not (0 < count <= slots.size and count <= lineup.size) { return [] }
  earlier = cards_up_to(slots, lineup, facts, count - 1)
  id = lineup[count - 1] else return earlier
  story = facts.stories.get(id) else return earlier
  earlier + [card_for(slots[count - 1], id, story)]
}

proof fn same_cards(slots: [Slot], lineup: [StoryId?], a: Facts, b: Facts, count: Int) {
  require differ_only_in_secrets(a, b)
  require every shown in lineup {
    if shown is some(id) { is_eligible(a, :text, id) }
  }

  claim cards_up_to(slots, lineup, a, count) == cards_up_to(slots, lineup, b, count)
}
