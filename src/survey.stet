// The pairs that were measured, and those that were left out.
import ./color { FullScale }
import ./pairs { Pair }
import ./patch { Flaw, Reading }
import ./places { Place }

pub data LeftOut { line: Size, name: Text, flaw: Flaw, photo: Text }

pub data Survey { pairs: List<Pair> = [], left_out: List<LeftOut> = [] }

// Adds a pair as if it had been typed, unless one of its patches is bad.
pub fn Survey.add(edit self, place: Place, from: Reading, to: Reading, full_scale: FullScale) {
  claim if from is :good(source) and to is :good(reference) {
    @left_out == old @left_out
      and @pairs.size == (old @pairs).size + 1
      and @pairs[..@pairs.size - 1] == old @pairs
      and @pairs[@pairs.size - 1].from_values == source
      and @pairs[@pairs.size - 1].to_values == reference
      and @pairs[@pairs.size - 1].full_scale == full_scale
  } else {
    @pairs == old @pairs and @left_out.size == (old @left_out).size + 1
  }

  match (from, to) {
    (:bad(flaw), _) => @leave_out(place, flaw, place.from.photo)
    (:good(_), :bad(flaw)) => @leave_out(place, flaw, place.to.photo)
    (:good(source), :good(reference)) => @pairs.push(Pair {
      from_values: source,
      to_values: reference,
      full_scale,
      is_skin: place.is_skin,
      is_important: place.is_important,
      name: place.name,
      line: place.line,
    })
  }
}

fn Survey.leave_out(edit self, place: Place, flaw: Flaw, photo: Str) {
  @left_out.push(LeftOut { line: place.line, name: place.name, flaw, photo })
}
