// What the searches for keys need to know of each of a probe's fields. It's worked out just once.

import ./bills { Field }
import ./partitions { Partition }
import ./probes { Probe }
import ./spreads { Spread }

pub data Survey {
  spreads: Map<Field, Spread>,
  varying_fields: List<Field>,

  // There's one for each field that could choose a tariff by its value.
  single_keys: List<Partition>,
}

pub fn Survey.of(probe: Probe, fields: [Field]) -> Survey {
  by_field = Map.of(fields, field => (field, Spread.of(probe.column(field))))
  Survey {
    varying_fields: fields.filter(field => by_field[field].value_count() > 1),
    single_keys: fields.filter_map(field => Partition.by_value(probe, field)),
    spreads: by_field,
  }
}

pub fn Survey.value_count(self, field: Field) -> Size { @spreads[field].value_count() }
