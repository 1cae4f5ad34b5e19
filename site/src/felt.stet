// The table, where the known cards are picked from the deck.
import widgets/toasts
import ./card_face { CardFace }
import ./cards { Card, Suit, ace }
import ./edits
import ./keys { card_after_key, is_chord }
import ./known { Zone }
import ./session

var asked_for = Zone.board

// The zone that the next card goes to.
live target = if session.face_up.is_full(@asked_for) { Zone.board } else { @asked_for }

pub fn pick_for_board() { @asked_for = :board }

fn pick(card: Card) {
  if session.face_up.has(card) {
    take_back(card)
  } else if session.face_up.is_full(@target) {
    toasts.show("There's no room for that card. Click one on the table to take it back.")
  } else {
    edits.add_card(@target, card)
  }
}

// The next card that's picked goes to the zone that this one leaves.
fn take_back(card: Card) {
  @asked_for = if session.face_up.board().has(card) { :board } else { :opponent }
  edits.remove_card(card)
}

fn clear_board() {
  pick_for_board()
  edits.clear_board()
}

table deal_label(next_place: Int) -> Str {
  0..=2 => "Deal flop"
  3     => "Deal turn"
  4     => "Deal river"
  else  => "New flop"
}

pub view Felt() {
  <section class="felt" aria-label="Known cards">
    <div class="zones">
      <Places zone={:board}/>
      <div class="dealer">
        <button class="primary small" on.click={edits.deal()}>
          {deal_label(session.face_up.next_place(:board))}
        </button>
        <button
          class="ghost small"
          disabled={session.face_up.board().is_empty()}
          on.click={clear_board()}
        >
          "Clear board"
        </button>
      </div>
      <Places zone={:opponent}/>
    </div>
    <Deck/>
  </section>
}

view Places(zone: Zone) {
  <div class="zone zone-{zone.name}">
    <h2>{zone.label}</h2>
    <div class="slots" tabindex="-1">
      for place in 0..zone.capacity {
        if session.face_up.card_at(zone, place) is some(card) {
          is_later = not session.known.has(card)
          <button
            key={card.index()}
            class="plain slot"
            class.later={is_later}
            aria-label="Take back the {card.name()}"
            aria-description={if is_later { "Not known on this street" } else { none }}
            on.click={take_back(card)}
          >
            <CardFace card={card} is_large={true}/>
          </button>
        } else {
          <button
            class="plain slot vacant"
            class.next={zone == @target and place == session.face_up.next_place(zone)}
            aria-label="Pick {zone.name} card {place + 1}"
            on.click={@asked_for = zone}
          >
            {place_label(zone, place)}
          </button>
        }
      }
    </div>
  </div>
}

table place_label(zone: Zone, place: Int) -> Str {
  :opponent | _ => "+"
  :board    | 3 => "turn"
  :board    | 4 => "river"
  :board    | _ => "flop"
}

// The deck is a single stop for the Tab key, and the arrows move within it.
view Deck() {
  var focused = Card { rank: ace, suit: :spades }

  fn step(event: KeyEvent) {
    if is_chord(event) { return }
    @focused = card_after_key(@focused, event.key) else return
    event.prevent_default()
    Window.focus("card-{@focused.index()}")
  }

  <div
    class="deck"
    role="group"
    aria-label="Deck, to pick a card for the {@target.name}"
    on.keydown={step(event)}
  >
    for suit in reverse Suit.all {
      for rank in reverse 2..=ace {
        card = Card { rank, suit }
        <button
          id="card-{card.index()}"
          class="plain"
          tabindex={if card == @focused { 0 } else { -1 }}
          aria-label={card.name()}
          aria-pressed={session.face_up.has(card)}
          on.focus={@focused = card}
          on.click={pick(card)}
        >
          <CardFace card={card}/>
        </button>
      }
    }
  </div>
}
