// A version of the master and the contents list that has been parsed.
import ./contents { Contents }
import ./master { Master, Part }
import ./origin { Digest, Version }
import ./project { Sources }
import ./records { Snapshot }
import ./refusal { Refusal }

// Whether this was parsed from the text that has this digest.
pub spec fn is_master(pattern: Master, digest: Digest) -> Bool {
  any text: Text {
    records.is_digest(digest, text)
      and master.parse(text) returns parsed
      and identical(parsed, pattern)
  }
}

pub spec fn is_list(list: Contents, digest: Digest) -> Bool {
  any text: Text {
    records.is_digest(digest, text)
      and contents.parse(text) returns parsed
      and identical(parsed, list)
  }
}

pub type Design {
  pub readonly version: Version,
  pub readonly master: Master,
  pub readonly contents: Contents,
}
  claim is_master(@master, @version.master) and is_list(@contents, @version.contents)

pub fn Design.parse(snapshot: Snapshot) -> Design {
  require snapshot.version == records.version_of(snapshot.master, snapshot.contents)

  Design {
    version: snapshot.version,
    master: master.parse(snapshot.master) catch e {
      fail Refusal { message: "{project.master_name}: {e.message}" }
    },
    contents: contents.parse(snapshot.contents) catch e {
      fail Refusal { message: "{project.contents_name}: {e.message}" }
    },
  }
}

// Whether these bundles don't all have the same pieces and sizes. If they have the same bytes even
// so, they're *twins*, and at most one of them can be right.
pub fn Design.are_unlike(self, bundles: [Text]) -> Bool {
  bundles.size > 1 and bundles[1..].any(other => @parts_of(other) != @parts_of(bundles[0]))
}

fn Design.parts_of(self, bundle: Str) -> Set<Part> {
  contents.resolve(@contents.bundles[bundle], @master).parts
}

// Fails with what keeps the bundles from being checked, unless both sources can be used.
pub fn usable(sources: Sources) -> (Snapshot, Design) {
  match sources {
    :found(snapshot) => (snapshot, Design.parse(snapshot))
    :unreadable(name, reason) => fail Refusal { message: "{name}: {reason}" }
    :being_saved => fail Refusal { message: "the master or the contents list is being saved" }
  }
}
