// The four trains, and the door that the player may be holding.

pub table Platform | destination: Str {
  one              | "Port Lemon"
  two              | "Much Ado"
  three            | "Upper Crust"
  four             | "Far Enough"
}

pub fn Platform.number(self) -> Int { Int(self) + 1 }

// A door can be held once its train has this long left.
pub const last_call = 20s

// How long in all a guard lets one door be held.
pub const guard_patience = 15s

pub data Train { time_left: Duration, patience: Duration = guard_patience }

pub type Door = too_early | can_hold | held | worn_out | closed

pub type Timetable { trains: [Train; 4], pub readonly held_door: Platform? = none }

pub fn Timetable.new(departures: [Duration; 4]) -> Timetable {
  var trains = [Train { time_left: 0s }; 4]
  for i, time in departures { trains[i].time_left = time }
  Timetable { trains }
}

pub fn Timetable.train(self, platform: Platform) -> Train { @trains[Int(platform)] }

pub fn Timetable.door(self, platform: Platform) -> Door {
  train = @train(platform)
  if train.time_left <= 0s { return :closed }
  if @held_door == platform { return :held }
  if train.time_left > last_call { return :too_early }
  if train.patience > 0s { :can_hold } else { :worn_out }
}

// Takes hold of a door or lets go of it. To take hold of one is to let go of any other.
pub fn Timetable.toggle_door(edit self, platform: Platform) {
  match @door(platform) {
    :held => @held_door = none
    :can_hold => @held_door = platform
    else => return
  }
}

pub fn Timetable.advance(edit self, elapsed: Duration) {
  for platform in Platform.all {
    edit train = @trains[Int(platform)]
    if @held_door == platform {
      train.patience = max(train.patience - elapsed, 0s)
      if train.patience == 0s { @held_door = none }
    } else {
      train.time_left = max(train.time_left - elapsed, 0s)
    }
  }
}
