// Two observers of one session, lined up.
import ./habits { Run, question_runs }
import ./highlights { Span, highlights, span_of_row, span_of_run }
import ./lineup { Row, line_up, taps_at, times_of }
import ./matching { Lag, Pair, Tolerance, is_matching, median_lag, pair_up }
import ./moves { lead_over }
import ./recording { clip_of }
import ./session { Observer, Session }
import ./taps { Record, Tap }

// Only this file can make one, so no view can be handed rows that have lost a tap.
pub type Comparison {
  pub readonly first: Observer,
  pub readonly second: Observer,
  pub readonly rows: List<Row>,
  pub readonly lag: Lag,
}
  // Reading down either side gives back that observer's whole record, in order.
  claim @rows.filter_map(row => row.first()) == @first.record.taps
  claim @rows.filter_map(row => row.second()) == @second.record.taps

pub spec fn Comparison.pairs(self) -> [(Tap, Tap)] { @rows.filter_map(row => row.pair()) }

pub fn compare(first: Observer, second: Observer, tolerance: Tolerance) -> Comparison {
  claim identical(result.first, first) and identical(result.second, second)
  claim every row in result.rows {
    if row is :matched(a, b) { (a.at - b.at).abs() <= tolerance }
  }

  // The pairs and the lag are the ones that matching.stet found, so all of its claims hold for
  // them.
  spec times = times_of(first.record, second.record, tolerance)
  claim result.pairs() == taps_at(first.record.taps, second.record.taps, pair_up(times))
  claim result.lag == median_lag(times, pair_up(times))
  claim never panics
  claim terminates

  lineup = line_up(first.record, second.record, tolerance)
  Comparison { first, second, rows: lineup.rows, lag: lineup.lag }
}

// No other way of matching the two records, one to one, in order and within the tolerance, leaves
// fewer taps unmatched.
pub proof fn shows_the_most_pairs(
  first: Observer,
  second: Observer,
  tolerance: Tolerance,
  other: [Pair],
) {
  require is_matching(times_of(first.record, second.record, tolerance), other)
  claim other.size <= compare(first, second, tolerance).pairs().size

  matching.matches_the_most(times_of(first.record, second.record, tolerance), other)
}

spec fn is_relabeling(a: Record, b: Record) -> Bool {
  a.taps.size == b.taps.size and every i, tap in a.taps { tap.at == b.taps[i].at }
}

// However either observer's taps are relabeled, the taps at the very same positions are matched.
pub proof fn labels_never_matter(
  first: Observer,
  second: Observer,
  new_first: Observer,
  new_second: Observer,
  tolerance: Tolerance,
) {
  require is_relabeling(first.record, new_first.record)
    and is_relabeling(second.record, new_second.record)

  spec times = times_of(first.record, second.record, tolerance)
  claim identical(times, times_of(new_first.record, new_second.record, tolerance))
  claim compare(first, second, tolerance).pairs()
    == taps_at(first.record.taps, second.record.taps, pair_up(times))
  claim compare(new_first, new_second, tolerance).pairs()
    == taps_at(new_first.record.taps, new_second.record.taps, pair_up(times))
}

// "Bo and Ann" has the same pairs as "Ann and Bo", and the opposite lag.
pub proof fn swapping_keeps_the_pairs(first: Observer, second: Observer, tolerance: Tolerance) {
  spec forward = compare(first, second, tolerance)
  spec backward = compare(second, first, tolerance)
  claim backward.pairs() == forward.pairs().map(((a, b)) => (b, a))
  claim backward.lag == -forward.lag

  matching.swapping_mirrors_pairs(
    times_of(first.record, second.record, tolerance),
    times_of(second.record, first.record, tolerance),
  )
}

spec fn is_from(session: Session, observer: Observer) -> Bool {
  any own in session.observers { own.record == observer.record }
}

// Whether a row is picked from the list of every tap or from the moments, its clip has its taps.
pub proof fn rows_are_played_whole(session: Session, comparison: Comparison) {
  require is_from(session, comparison.first) and is_from(session, comparison.second)
  claim every row in comparison.rows { clip_of(session, span_of_row(row)).covers_row(row) }
  claim every moment in highlights(comparison.rows) {
    if moment.evidence is :row(row) { clip_of(session, moment.span).covers_row(row) }
  }
}

// Each run that either observer heard is among the moments, and its clip has all of its questions.
pub proof fn runs_are_played_whole(session: Session, comparison: Comparison, observer: Observer) {
  require is_from(session, observer)
    and (observer == comparison.first or observer == comparison.second)

  spec taps = observer.record.taps
  claim every run in question_runs(taps) {
    clip_of(session, span_of_run(taps, run)).covers_run(taps, run)
  }

  claim every run in question_runs(taps) {
    any moment in highlights(comparison.rows) {
      moment.reason == :run_of_questions and clip_of(session, moment.span).covers_run(taps, run)
    }
  }

  prove every run in question_runs(taps) {
    every span: Span {
      if span.from <= taps[run.start].at and taps[run.end - 1].at <= span.to {
        clip_of(session, span).covers_run(taps, run)
      }
    }
  } by {
    clips_keep_run(session, observer, run)
  }
}

proof fn clips_keep_run(session: Session, observer: Observer, run: Run) {
  spec taps = observer.record.taps

  require is_from(session, observer) and run.end <= taps.size

  claim every span: Span {
    if span.from <= taps[run.start].at and taps[run.end - 1].at <= span.to {
      clip_of(session, span).covers_run(taps, run)
    }
  }

  // A record is in order, so the run's other taps lie between its first and its last.
  prove every i in run.start..run.end { taps[run.start].at <= taps[i].at <= taps[run.end - 1].at }
}

// A merge can leave two copies of one person's record, which agree for that reason alone. Two
// people seldom tap in the same millisecond, so a record that shares most of its times is taken for
// one, and so is one that did before it was shifted.
fn is_copy(one: Observer, other: Observer) -> Bool {
  (taps, lead) = (one.record.taps, lead_over(one, other))
  times = Set.of(other.record.taps.map(tap => Int(tap.at)))
  2 * taps.count(tap => times.has(tap.at) or times.has(tap.at - lead)) > taps.size
}

spec fn is_second_opinion(observer: Observer, chosen: Observer) -> Bool {
  observer.id != chosen.id and not observer.record.taps.is_empty() and not is_copy(observer, chosen)
}

spec fn is_best_partner(partner: Observer, chosen: Observer, observers: [Observer]) -> Bool {
  is_second_opinion(partner, chosen)
    or every observer in observers { not is_second_opinion(observer, chosen) }
}

// Picks two different observers. Those who were asked for come first, and then those who have taps.
pub fn choose_pair(
  observers: [Observer],
  first_id: Int?,
  second_id: Int?,
) -> (Observer, Observer)? {
  claim if result is some((first, second)) { first.id != second.id }
  claim if result is some((first, second)) { observers.has(first) and observers.has(second) }
  claim (result is none) == every observer in observers { observer.id == observers[0].id }
  claim if result is some((first, second)) {
    every observer in observers {
      (observer.id != first_id or first.id == first_id)
        and (observer.id != second_id or first.id == second_id or second.id == second_id)
    }
  }

  // Unless they're asked for, nobody is compared with an empty record or a copy of their own while
  // there's a real second opinion.
  claim if result is some((first, second)) {
    if second.id != second_id {
      is_best_partner(second, first, observers)
    } else {
      first.id == first_id or is_best_partner(first, second, observers)
    }
  }

  asked: read Observer? = observers.first_where(observer => observer.id == first_id)
  if observers.first_where(observer => observer.id == second_id and observer.id != first_id)
      is some(second) {
    return (try (asked else partner_for(second, observers)), second)
  }

  first = try (asked else observers.min_by(observer => observer.record.taps.is_empty()))
  (first, try partner_for(first, observers))
}

fn partner_for(chosen: Observer, observers: [Observer]) -> Observer? {
  others = observers.filter(other => other.id != chosen.id)
  started = others.filter(other => not other.record.taps.is_empty())
  started.first_where(other => not is_copy(other, chosen)) else started.first() else others.first()
}
