// What a reader is shown of a page or a story. Only this module can build these records.
part secrets

import json { Json }
import sql { Row }
import ./access { PictureId, StoryId }
import ./layout { Facts, Slot, Story, is_eligible, is_public }

pub data Photo is Json, Row { id: PictureId, url: Text, caption: Text, credit: Text }

// A slot that has a story. Only a picture slot's has a picture.
pub type Card {
  pub readonly position: Int,
  pub readonly story_id: StoryId,
  pub readonly headline: Text,
  pub readonly picture: Photo?,
}

pub Card is Json

pub type Article {
  pub readonly id: StoryId,
  pub readonly headline: Text,
  pub readonly body: Text,
  pub readonly picture: Photo?,
}

pub Article is Json

spec fn is_usable_picture_of(story: Story, photo: Photo) -> Bool {
  story.picture is some(own)
    and not own.is_withdrawn
    and photo.id == own.id
    and photo.url == own.url
    and photo.caption == own.caption
    and photo.credit == own.credit
}

spec fn is_fit_to_print(card: Card, slot: Slot, facts: Facts) -> Bool {
  facts.stories.get(card.story_id) is some(story)
    and is_public(story, facts.now)
    and card.headline == story.headline
    and card.position == slot.position
    and match slot.kind {
      :text => card.picture is none
      :picture => card.picture is some(photo) and is_usable_picture_of(story, photo)
    }
}

// The cards are just what the lineup has, at the same positions.
spec fn is_whole(cards: [Card], slots: [Slot], lineup: [StoryId?]) -> Bool {
  lineup.size == slots.size
    and cards.size == lineup.count(shown => shown is not none)
    and every at, shown in lineup {
      if shown is some(id) {
        any card in cards { card.story_id == id and card.position == slots[at].position }
      }
    }
}

// A card for each slot that isn't empty, in the page's order.
pub fn of_page(slots: [Slot], facts: Facts) -> List<Card> {
  claim every card in result {
    any slot in slots { is_fit_to_print(card, slot, facts) }
  }

  claim every i in 0..result.size {
    every j in 0..i { result[i].story_id != result[j].story_id }
  }

  claim is_whole(result, slots, layout.line_up(slots, facts))

  // This one is for proofs that compare two calls.
  claim result == cards_up_to(slots, layout.line_up(slots, facts), facts, slots.size)

  lineup = layout.line_up(slots, facts)
  var cards = List<Card>()
  for at, slot in slots {
    invariant every card in cards {
      any i in 0..at {
        lineup[i] == card.story_id and is_fit_to_print(card, slots[i], facts)
      }
    }

    story_id = lineup[at] else continue
    cards.push(card_for(slot, story_id, facts.story(story_id)))
  }

  cards
}

fn card_for(slot: Slot, story_id: StoryId, story: Story) -> Card {
  picture = if slot.kind == :picture { usable_photo(story) } else { none }
  Card { position: slot.position, story_id, headline: story.headline, picture }
}

// A box is shown with its story, so that story is on the page already.
pub fn of_box(owner: StoryId, slots: [Slot], facts: Facts) -> List<Card> {
  claim every card in result {
    card.story_id != owner and any slot in slots { is_fit_to_print(card, slot, facts) }
  }

  claim every i in 0..result.size {
    every j in 0..i { result[i].story_id != result[j].story_id }
  }

  // An edit can't name the owner. So a box has just what its lineup has, as any page does.
  claim if every slot in slots { slot.choice != owner and not slot.backups.has(owner) } {
    is_whole(result, slots, layout.line_up(slots, facts))
  }

  claim result == of_page(slots, without(facts, owner))

  others = without(facts, owner)
  prove if every slot in slots { slot.choice != owner and not slot.backups.has(owner) } {
    layout.line_up(slots, others) == layout.line_up(slots, facts)
  } by {
    layout.only_eligibility_matters(slots, others, facts)
  }

  of_page(slots, others)
}

fn without(facts: Facts, id: StoryId) -> Facts {
  var others = copy facts
  _ = others.stories.swap_remove(id)
  others
}

pub fn of_story(id: StoryId, body: Str, story: Story, now: Moment) -> Article? {
  claim (result is not none) == is_public(story, now)
  claim if result is some(article) {
    article.id == id
      and article.headline == story.headline
      and article.body == body
      and article.picture == usable_photo(story)
  }

  claim if result is some(article) and article.picture is some(photo) {
    is_usable_picture_of(story, photo)
  }

  if story.obstacle(:text, now) is not none { return none }
  Article { id, headline: story.headline, body, picture: usable_photo(story) }
}

fn usable_photo(story: Story) -> Photo? {
  picture = try story.picture
  if picture.is_withdrawn { return none }
  Photo { id: picture.id, url: picture.url, caption: picture.caption, credit: picture.credit }
}
