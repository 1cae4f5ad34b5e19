// A card, in the four colors that make suits easy to tell apart when they're small.
import ./cards { Card, rank_letter }

pub view CardFace(card: Card, is_large: Bool = false) {
  <span class="face suit-{card.suit.name}" class.large={is_large}>
    <b>{rank_letter(card.rank)}</b>
    <i>{card.suit.symbol}</i>
  </span>
}
