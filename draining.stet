// Takes workers out of use gradually, so that they can be retired without a spare for every tenant.

part of shards

// Marks workers as draining. They stay in service, and nobody's set changes.
pub fn Shards.drain(edit self, workers: [Text]) fails BadInput {
  claim fails == workers.any(worker => @zone_of(worker) is none)
  claim if fails { identical(self, old self) }
  claim @differs_only_in_marks(old self)
  claim if succeeds {
    every worker: Text {
      @is_draining(worker) == ((old self).is_draining(worker) or workers.has(worker))
    }
  }

  @roster.drain(numbers_of(@worker_names, workers))
}

// Clears those marks. Nobody's set changes.
pub fn Shards.undrain(edit self, workers: [Text]) fails BadInput {
  claim fails == workers.any(worker => @zone_of(worker) is none)
  claim if fails { identical(self, old self) }
  claim @differs_only_in_marks(old self)
  claim if succeeds {
    every worker: Text {
      @is_draining(worker) == ((old self).is_draining(worker) and not workers.has(worker))
    }
  }

  @roster.undrain(numbers_of(@worker_names, workers))
}

// Returns the draining workers, in order of name.
pub fn Shards.draining(self) -> List<Text> {
  claim is_in_order(result) and every worker: Text { result.has(worker) == @is_draining(worker) }

  names_of(@worker_names, @roster.draining.keys()).sorted()
}
