import ./cards { Card, read_cards }

pub fn cards_of(text: Str) -> List<Card> { read_cards(text) else panic("those aren't cards") }
