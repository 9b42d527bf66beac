// What an engineer announces.
import json { Json }

// A component's name is part of a URL, and has only one spelling.
pub type ComponentName = Text where is_component_name(it)

const name_bytes = ascii_set_where(c => c is 'a'..='z' | '0'..='9' | '-' | '_' | '.')

fn is_component_name(name: Str) -> Bool {
  1 <= name.size <= 100
    and name[0] is 'a'..='z' | '0'..='9'
    and name.bytes.all(c => name_bytes.has(c))
}

pub table Impact | severity: Int {
  no_impact      | 0
  degraded       | 1
  partial_outage | 2
  outage         | 3
}

claim Impact.no_impact.severity
  < Impact.degraded.severity
  < Impact.partial_outage.severity
  < Impact.outage.severity

pub Impact is Json { no_impact as "none" }

// A maintenance window. It includes its start, and not its end.
pub data Notice { start: Moment, end: Moment, impact: Impact } where start < end

pub spec fn Notice.covers(self, time: Moment) -> Bool { @start <= time < @end }
