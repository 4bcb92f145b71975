// What the page says about the beach, in words and numbers.
import shading { Vec2 }
import ../rules/colony { VacancyId }
import ./beach { Beach }
import ./gift { Dye, Gift }

const most_entries = 5

pub data Entry { key id: VacancyId, dye: Dye, origin: Vec2, title: Text, news: Text }

// `entries` has the latest gifts, newest first.
pub data Summary {
  crabs: Size = 0,
  gifts: Size = 0,
  moves: Size = 0,
  longest_chain: Size = 0,
  entries: List<Entry> = [],
}

pub fn Summary.of(beach: Beach) -> Summary {
  latest = beach.gifts[max(beach.gifts.size - most_entries, 0)..]
  entries = latest.map(gift => Entry {
    id: gift.id,
    dye: gift.dye,
    origin: gift.origin,
    title: "{gift.giver.whose} {gift.size} mm shell",
    news: news_of(gift, beach),
  })

  Summary {
    crabs: beach.crowd.walkers.size,
    gifts: beach.gifts_given,
    moves: beach.moves,
    longest_chain: beach.longest_chain,
    entries: entries.reversed(),
  }
}

fn news_of(gift: Gift, beach: Beach) -> Text {
  housed = gift.knots.size
  waiting = beach.crowd.colony.vacancies.get(gift.id)?.line.waiters.size
  match (housed, waiting) {
    (0, none) => "Nobody took it"
    (0, some(0)) => "Nobody in line yet"
    (0, some(count)) => "{count} in line"
    (_, some(count)) => "{housed} housed, {count} in line"
    (_, none) => "{housed} housed, reaching {(F64(gift.reach) / 1000).to_fixed(1)} m"
  }
}
