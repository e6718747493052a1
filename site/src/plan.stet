// All that's saved about a morning's setup.
import json { Json }
import ./layout { Entrance, Layout }
import ./materials { NetLength }

// In people an hour.
pub type LiftRate = Int where 300 <= it <= 6000, "Give a whole number from 300 to 6000."
pub type RushMinutes = Int where 5 <= it <= 90, "Give a whole number from 5 to 90."

pub data Plan {
  title: Text = "",
  layout: Layout,
  lift_rate: LiftRate = 2400,
  rush_minutes: RushMinutes = 30,
  net_length: NetLength = 250,
} where layout.is_sound()

pub Plan is Json

// A plan that was saved may have gates that overlap, and still has to open.
pub fn Plan.with_gates_joined(self) -> Plan { Plan { ..self, layout: @layout.with_gates_joined() } }

// It's none if the layout couldn't be set out, even with its gates joined.
pub fn Plan.with_layout(self, edited: Layout) -> Plan? {
  layout = edited.with_gates_joined()
  if layout.is_sound() { Plan { ..self, layout } } else { none }
}

pub fn Plan.with_entrance(self, changed: Entrance) -> Plan {
  entrances = @layout.entrances.map(it => if it.sign == changed.sign { changed } else { it })
  Plan { ..self, layout: Layout { ..@layout, entrances } }
}
