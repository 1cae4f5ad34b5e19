// The fifty-two cards, and how players write them.

pub const deck_size = 52
pub const ace = 14

// A jack is 11, a queen 12, a king 13 and an ace 14.
pub type Rank = Int where 2 <= it <= ace

const rank_letters = "23456789TJQKA"

pub table Suit | letter: Str | symbol: Str {
  clubs        | "c"         | "♣"
  diamonds     | "d"         | "♦"
  hearts       | "h"         | "♥"
  spades       | "s"         | "♠"
}

pub data Card { rank: Rank, suit: Suit }

// A card's position in a sorted deck, from the two of clubs up to the ace of spades.
pub type CardIndex = Int where 0 <= it < deck_size

pub fn Card.index(self) -> CardIndex { (@rank - 2) * 4 + Int(@suit) }

pub fn Card.at(index: CardIndex) -> Card {
  claim result.index() == index

  Card { rank: index / 4 + 2, suit: Suit.all[index % 4] }
}

pub const deck: List<Card> = List.filled_by(deck_size, index => Card.at(index))

pub fn rank_letter(rank: Rank) -> Str { rank_letters[rank - 2..rank - 1] }

table rank_name(rank: Rank) -> Text {
  14   => "ace"
  13   => "king"
  12   => "queen"
  11   => "jack"
  else => "{rank}"
}

// Such as "Th", which other poker tools read too.
pub fn Card.code(self) -> Text { "{rank_letter(@rank)}{@suit.letter}" }

// Such as "10 of hearts", for a screen reader.
pub fn Card.name(self) -> Text { "{rank_name(@rank)} of {@suit.name}" }

pub fn read_rank(letter: u8) -> Rank? {
  Rank.of(try rank_letters.bytes.find(letter.upper_ascii()) + 2)
}

pub fn read_card(code: [u8]) -> Card? {
  deck.first_where(card => card.code().bytes.equals_no_case_ascii(code))
}

// Reads codes that run together, such as "AhKd", in either case.
pub fn read_cards(text: Str) -> List<Card>? {
  var cards = List<Card>()
  for code in text.bytes.chunks(2) { cards.push(try read_card(code)) }

  cards
}

pub fn write_cards(cards: [Card]) -> Text { cards.map(card => card.code()).join("") }
