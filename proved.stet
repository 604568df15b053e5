// The promises that take several calls to state. Each function here makes the calls that a user
// would, so that its claims are about the real code. Nothing needs to run them.

part of billpack

// Whatever the model, and however wrong the bill's arithmetic, its record alone gives it back.
fn stored_and_opened(model: Model, bill: Bill, max_numbers: Size) -> Bill {
  claim succeeds == (model.layout().fits(bill) and bill.is_within(max_numbers))
  claim if succeeds { result == bill }

  model.decode(model.encode(bill), max_numbers)
}

// A caller who sets no limit can open any bill that memory could hold.
fn opened_with_no_limit(model: Model, bill: Bill) -> Bill {
  claim if model.layout().fits(bill) and bill.is_within(1 << 56) { succeeds and result == bill }

  model.decode(model.encode(bill))
}

// A copy of the model that was saved and loaded gives it back too.
fn archived_and_opened(model: Model, bill: Bill, max_numbers: Size) -> Bill {
  claim succeeds == (model.layout().fits(bill) and bill.is_within(max_numbers))
  claim if succeeds { result == bill }

  saved_and_loaded(model).decode(model.encode(bill), max_numbers)
}

fn saved_and_loaded(model: Model) -> Model {
  claim succeeds and identical(result, model)

  loaded = Model.from_bytes(model.to_bytes())
  proof model_format.same_plans_are_identical(loaded.plan, model.plan)
  loaded
}

// So does a model that was renamed after it wrote the record, and saved in the old one's place.
fn opened_after_renaming(model: Model, names: Layout, bill: Bill, max_numbers: Size) -> Bill {
  claim succeeds == (model.layout().fits(bill) and names.fits(bill) and bill.is_within(max_numbers))
  claim if succeeds { result == bill }

  record = model.encode(bill)
  saved_and_loaded(model.renamed(names)).decode(record, max_numbers)
}

// A renamed model that's saved and loaded has the new names, and all else is as it was.
fn renamed_and_loaded(model: Model, names: Layout) -> Model {
  claim succeeds == names.is_shaped_like(model.layout())
  claim if succeeds {
    result.layout() == names
      and identical(result.plan.steps, model.plan.steps)
      and result.plan.line_count_codes == model.plan.line_count_codes
      and result.fingerprint == model.fingerprint
  }

  saved_and_loaded(model.renamed(names))
}

// Earlier names leave no trace. So what holds after one renaming holds after any number of them.
fn renamed_twice(model: Model, earlier: Layout, names: Layout) -> Model {
  claim succeeds
    == (earlier.is_shaped_like(model.layout()) and names.is_shaped_like(model.layout()))
  claim if succeeds { identical(result, model.renamed(names)) }

  renamed_and_loaded(model, earlier).renamed(names)
}

// The names that a model already has change nothing.
fn saved_under_its_own_names(model: Model) -> List<u8> {
  claim succeeds and result == model.to_bytes()

  model.renamed(model.layout()).to_bytes()
}

// A record is refused if any one of its bytes has changed.
fn opened_after_damage(
  model: Model,
  bill: Bill,
  at: Size,
  flipped_bits: u8,
  max_numbers: Size,
) -> Bill {
  claim if model.layout().fits(bill) and flipped_bits != 0 { fails BadRecord.damaged }

  var record = model.encode(bill)
  proof if at < record.size and flipped_bits != 0 {
    wire.a_changed_byte_shows(record, model.fingerprint, at, record[at] ^ flipped_bits)
  }

  record[at] ^= flipped_bits
  model.decode(record, max_numbers)
}

// So is a saved model.
fn loaded_after_damage(model: Model, at: Size, flipped_bits: u8) -> Model {
  claim if flipped_bits != 0 { fails }

  var saved = model.to_bytes()
  proof if at < saved.size and flipped_bits != 0 {
    wire.a_changed_byte_shows(saved, 0, at, saved[at] ^ flipped_bits)
  }

  saved[at] ^= flipped_bits
  Model.from_bytes(saved)
}

// A model refuses another's records, unless the two happen to have the same 32-bit fingerprint.
fn opened_by_another(model: Model, other: Model, bill: Bill, max_numbers: Size) -> Bill {
  claim if model.layout().fits(bill) and other.fingerprint != model.fingerprint {
    fails BadRecord.damaged
  }

  record = model.encode(bill)
  proof if other.fingerprint != model.fingerprint {
    wire.another_seed_shows(record, model.fingerprint, other.fingerprint)
  }

  other.decode(record, max_numbers)
}

// Giving up any one formula that `learn` adopted would make the sample take more bytes.
fn bytes_saved_by_one(layout: Layout, sample: [Bill], steps: [Positive], index: Size) -> Int? {
  claim succeeds == sample.all(bill => layout.fits(bill))
  claim if succeeds and result is some(saved) { saved > 0 }

  model = learn(layout, sample, steps)
  step = try model.plan.steps.get(index)
  if step.formula is :free { return none }

  var others = copy model.plan.steps
  others[index] = planning.free_step(step.field, sample)
  prove planning.size_with(model.plan, model.plan.steps, sample)
    < planning.size_with(model.plan, others, sample)
  written_size(model.with_steps(others), sample) - written_size(model, sample)
}

// The formulas together never make it take more than it would with none.
fn bytes_saved_by_all(layout: Layout, sample: [Bill], steps: [Positive]) -> Int {
  claim succeeds == sample.all(bill => layout.fits(bill))
  claim if succeeds { result >= 0 }

  model = learn(layout, sample, steps)
  var free = List<plans.Step>()
  for at, step in model.plan.steps {
    invariant free.size == at and every i, each in free {
      planning.is_free_step(each, model.plan.steps[i].field, sample)
        and each.field == model.plan.steps[i].field
        and each.formula is :free
    }

    free.push(planning.free_step(step.field, sample))
  }

  written_size(model.with_steps(free), sample) - written_size(model, sample)
}

// Writes the model and the sample's records, and counts their bytes.
fn written_size(model: Model, sample: [Bill]) -> Int {
  proved require model.fingerprint == model_format.own_fingerprint(model.plan)

  claim succeeds == sample.all(bill => model.layout().fits(bill))
  claim if succeeds {
    result == planning.size_with(model.plan, model.plan.steps, sample)
  }

  var record_bytes = 0
  for at, bill in sample {
    invariant record_bytes == sample[..at].sum(
      each => records.record_size(model.plan.line_count_codes, model.plan.steps, each)
    )

    record_bytes += model.encode(bill).size
  }

  model.to_bytes().size + record_bytes
}

// Returns this model with some of its formulas given up.
fn Model.with_steps(self, take steps: List<plans.Step>) -> Model {
  proved require steps.size == @plan.steps.size and every i, step in steps {
    step.field == @plan.steps[i].field
      and (step.formula is :free or identical(step, @plan.steps[i]))
  }

  claim identical(result.plan.steps, steps) and result.plan.layout == @plan.layout
  claim result.plan.line_count_codes == @plan.line_count_codes
  claim result.fingerprint == model_format.own_fingerprint(result.plan)

  Model.of(Plan(@plan.layout, @plan.line_count_codes, steps))
}
