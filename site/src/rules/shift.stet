// The four shifts that make up a day, each busier than the last.
import ./deal { PartySize }

// Passengers who come in together. Each party is the size of one loop of mixed-up bags.
pub data Wave { at: Duration, parties: List<PartySize>, readers: Int = 0 }

pub table Shift | title: Str           | time_of_day: Str | summary: Str {
  dawn          | "The Milk Train"     | "05:40"          | "Time to learn the ropes."
  morning       | "The Morning Papers" | "08:15"          | "Readers don't look where they're going."
  noon          | "Full Steam"         | "12:30"          | "No thread can be followed through steam."
  evening       | "Rush Hour"          | "17:55"          | "All of it, all at once."
}

// When each platform's train leaves.
pub fn Shift.departures(self) -> [Duration; 4] {
  match self {
    :dawn => [80s, 95s, 110s, 125s]
    :morning => [35s, 55s, 75s, 95s]
    :noon => [35s, 60s, 85s, 110s]
    :evening => [30s, 55s, 80s, 105s]
  }
}

pub fn Shift.waves(self) -> List<Wave> {
  match self {
    :dawn => [Wave { at: 0s, parties: [3] }, Wave { at: 30s, parties: [4] }]
    :morning => [
      Wave { at: 0s, parties: [4, 2], readers: 1 },
      Wave { at: 22s, parties: [3], readers: 1 },
      Wave { at: 42s, parties: [3], readers: 2 },
    ]
    :noon => [
      Wave { at: 0s, parties: [4, 3], readers: 1 },
      Wave { at: 26s, parties: [4], readers: 1 },
      Wave { at: 52s, parties: [3, 2], readers: 1 },
    ]
    :evening => [
      Wave { at: 0s, parties: [5, 3, 2], readers: 2 },
      Wave { at: 20s, parties: [4], readers: 1 },
      Wave { at: 40s, parties: [3, 2], readers: 2 },
      Wave { at: 52s, parties: [5], readers: 1 },
    ]
  }
}

pub fn Shift.headcount(self) -> Int { @waves().sum(wave => wave.parties.sum()) }

expect Shift.all.map(shift => shift.headcount()) == [7, 12, 16, 24]
