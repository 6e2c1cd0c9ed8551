// What a follower knows of its leader: which changes it has, and which scripts it has tried.
import ./folder { Change, Source }
import ./history { Environment, History }
import ./names { Span }

// The leader as it was when its journal was read.
pub type Leader {
  pub readonly environment: Environment,
  pub readonly past: History,
  pub readonly is_in_use: Bool,  // A command was working on it.
  in_effect: Set<(Span, Text)>,  // Each applied script, with its checksum.
}
  claim every (span, checksum) in @in_effect { is_in_effect(span, checksum, @past) }
  claim every applied in @past.applied {
    @in_effect.has((applied.change.span(), applied.change.source.checksum))
  }

pub spec fn is_in_effect(span: Span, checksum: Text, past: History) -> Bool {
  any applied in past.applied {
    applied.change.span() == span and applied.change.source.checksum == checksum
  }
}

pub fn Leader.new(environment: Environment, take past: History, is_in_use: Bool) -> Leader {
  in_effect =
    Set.of(past.applied.map(applied => (applied.change.span(), applied.change.source.checksum)))
  Leader { environment, past, is_in_use, in_effect }
}

// It has that very script in effect, with this text. Having its changes from others isn't enough.
pub fn Leader.has_tried(self, change: Change) -> Bool {
  claim result == is_in_effect(change.span(), change.source.checksum, @past)

  @in_effect.has((change.span(), change.source.checksum))
}

pub fn Leader.has_tried_repeat(self, source: Source) -> Bool {
  @past.repeated.get(source.file) == source.checksum
}
