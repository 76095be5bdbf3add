// What the package's earlier versions saved. Today's is version 5. Each type here is named for the
// last version that wrote it, and tests/saves/ has files from each.
//
//   Version  What was new in it                 Adviser       History        Caution
//   1                                           AdviserV3     HistoryV1      CautionV3
//   2        Steps of age, in place of bands    AdviserV3     HistoryV2 (2)  CautionV3
//   3        Age 0 is apart from a microsecond  AdviserV3     History (3)    CautionV3
//   4        Named pools                        Adviser (2)   History (3)    CautionV4
//   5        A level holds several overflows    Adviser (2)   History (3)    Caution (2)
//
// A number in brackets is that type's own `version`, which a file shows as "stet_version". Stet
// counts those for each type by itself, and the type's `upgrade` takes the one above it here.
//
// Inside a user's type without `is_saved`, Stet records no such numbers and upgrades nothing. The
// shape alone then has to make a save open whole or be refused. See HistoryV1 and SavedLevels.

import json { Json }
import ./caution { Standing }
import ./history { History }
import ./ledger { Ledger }
import ./levels { Held }
import ./overcommit { Policy }
import ./pool { Pool, know_what_is_open }
import ./promises { Promise, PromiseId, Units }
import ./tallies { Tallies, are_sound_bands }

// A later history that was saved with no version is read as this one too. Its `answers` may be
// version 2's or version 3's, which read them differently, so it's refused if it has any.
type HistoryV1 {
  all: List<BandTally> = [],
  finished: List<BandTally> = [],
  open: Size = 0,
  answers: Tallies = Tallies(),
} where not answers.has_any(), "was saved with no version, inside a type without is_saved"
  claim are_sound_bands(@all, @finished)

pub HistoryV1 is Json

// Version 1 had one for each of history.stet's age bands, of the promises that were settled in that
// band or a later one.
internal data BandTally { settled: Size = 0, claimed: Size = 0 } where claimed <= settled

internal type HistoryV2 { pub readonly answers: Tallies, pub readonly open: Size }
  claim not @answers.has_step_to_0()

pub HistoryV2 is Json {
  version = 2
  fn upgrade(take old: HistoryV1) -> HistoryV2 {
    HistoryV2 { answers: Tallies.of_bands(old.all, old.finished), open: old.open }
  }
}

// An adviser from before there were pools.
internal type AdviserV3 {
  pub readonly policy: Policy,
  pub readonly books: LedgerV3,
  histories: Map<Text, History>,
  pub readonly wariness: CautionV3,
}
  claim every _, made in @books.open { @histories.has(made.class) }
  claim know_what_is_open(@histories, @books.open)

pub AdviserV3 is Json

// Its books and histories become the adviser's own pool.
internal fn AdviserV3.into_pool(take self, standing: Standing) -> Pool {
  books = Ledger.of(@books.open, @books.claims, @books.promised, @books.claimed)
  Pool.of(books, @histories, standing)
}

// The one ledger also issued the ids.
internal type LedgerV3 {
  open: Map<PromiseId, Promise> = Map(),
  claims: Map<PromiseId, Units> = Map(),
  promised: Size = 0,
  claimed: Size = 0,
  pub readonly issued: Size = 0,
}
  claim @claimed == @claims.values().sum()
  claim @promised == @claimed + @open.values().sum(promise => promise.size)
  claim every id, _ in @open { 0 <= Int(id) < @issued and not @claims.has(id) }
  claim every id, _ in @claims { 0 <= Int(id) < @issued }

pub LedgerV3 is Json

// The caution and the one pool's standing were kept together.
internal type CautionV3 {
  pub readonly level: Size = 0,
  pub readonly is_overflowing: Bool = false,
  pub readonly calm_units: F64 = 0.0,
}
  claim if @is_overflowing { @level > 0 }

pub CautionV3 is Json

// A level was one overflow, and nothing said which pools had counted.
internal type CautionV4 {
  pub readonly level: Size = 0,
  pub readonly changes: Size = 0,
  pub readonly last_overflow: Size = 0,
  pub readonly worn: F64 = 0.0,
}
  claim @last_overflow <= @changes

pub CautionV4 is Json

// A version 4 caution that isn't upgraded is read as today's, so the level may be a plain number.
// Today's is an object, which makes version 4 refuse it, and not open it with fewer overflows.
internal type SavedLevels = earlier(Size) | latest(Held)

pub SavedLevels is Json { tag = :untagged }

internal fn SavedLevels.into_held(take self) -> Held {
  match take self {
    :earlier(present) => Held { present, extra: Map() }
    :latest(held) => held
  }
}
