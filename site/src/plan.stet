// All that's saved about a morning's setup.
import json { Json }
import ./layout { Entrance, Layout, have_no_overlap }
import ./materials { NetLength }

// In people an hour.
pub type LiftRate = Int where 300 <= it <= 6000, "Give a whole number from 300 to 6000."
pub type RushMinutes = Int where 5 <= it <= 90, "Give a whole number from 5 to 90."

// Every plan has its gates joined, since that's done whenever one is made, read or given a layout.
// Only a layout that isn't in a plan yet may have gates that overlap.
pub type Plan {
  pub title: Text,
  pub readonly layout: Layout,
  pub lift_rate: LiftRate,
  pub rush_minutes: RushMinutes,
  pub net_length: NetLength,
} where layout.is_sound()
  claim have_no_overlap(@layout.gates)

pub fn Plan.new(
  layout: Layout,
  title: Str = "",
  lift_rate: LiftRate = 2400,
  rush_minutes: RushMinutes = 30,
  net_length: NetLength = 250,
) -> Plan {
  Plan { title, layout: layout.with_gates_joined(), lift_rate, rush_minutes, net_length }
}

// A plan as it's written in the browser or in a file, where an old one may have gates that overlap.
pub data SavedPlan {
  title: Text = "",
  layout: Layout,
  lift_rate: LiftRate = 2400,
  rush_minutes: RushMinutes = 30,
  net_length: NetLength = 250,
} where layout.is_sound()

pub SavedPlan is Json

// Whatever writes or reads a plan goes through this.
pub Plan is StandIn {
  As = SavedPlan

  fn stand_in(self) -> SavedPlan {
    Plan { title, layout, lift_rate, rush_minutes, net_length } = self
    SavedPlan { title, layout, lift_rate, rush_minutes, net_length }
  }

  fn from_stand_in(take saved: SavedPlan) -> Plan? {
    SavedPlan { title, layout, lift_rate, rush_minutes, net_length } = saved
    Plan(
      layout,
      title: title,
      lift_rate: lift_rate,
      rush_minutes: rush_minutes,
      net_length: net_length,
    )
  }
}

// It's none if the layout couldn't be set out, even with its gates joined.
pub fn Plan.with_layout(self, edited: Layout) -> Plan? {
  layout = edited.with_gates_joined()
  if layout.is_sound() { Plan { ..self, layout } } else { none }
}

pub fn Plan.with_entrance(self, changed: Entrance) -> Plan {
  entrances = @layout.entrances.map(it => if it.sign == changed.sign { changed } else { it })
  Plan { ..self, layout: Layout { ..@layout, entrances } }
}
