// Tells which generations were made by restores. The format's only sign of one is the name of its
// recovery folder, which later trees keep until it's removed.
import ./folders { Folder }
import ./leaves
import ./ring { Generation, Root }
import ./scan { Scan }
import ./volume { Volume }

const folder_prefix = "recovered-"

pub fn folder_name(generation: Generation) -> Text { "{folder_prefix}{generation}" }

fn generation_named(name: Str) -> Generation? {
  generation = try Generation.of(try (try name.strip_prefix(folder_prefix)).to_int())
  if name == folder_name(generation) { generation } else { none }
}

// Whether a restore made this root, which is sound and so speaks for itself.
pub fn is_restore(disk: Volume, root: Root) -> Bool {
  leaves.read_folder(disk, root.top).entries.any(it => generation_named(it.name) == root.generation)
}

// The recovery folders that can be seen in one tree's top folder.
pub type Top { pub readonly generation: Generation, named: List<Generation>, is_complete: Bool }

pub type Restores {
  pub readonly generations: List<Generation>,
  // Damage may hide a recovery folder's name in these trees.
  pub readonly doubtful: List<Generation>,
  pub readonly tops: List<Top>,  // What the rest was worked out from.
}

// Finds the restores after `base`, even those whose own roots can't be read.
pub fn since(scan: Scan, base: Root?, roots: [Root]) -> Restores {
  after = base?.generation else 0
  tops = roots.filter(root => root.generation > after).map(root => {
    folder = Folder(scan, root.top)
    named = folder.names(scan).filter_map(name => generation_named(name))
    Top {
      generation: root.generation,
      named: named.filter(it => after < it <= root.generation),
      is_complete: folder.is_complete(),
    }
  })

  shown_by(tops)
}

pub fn shown_by(take tops: List<Top>) -> Restores {
  named = Set.of(tops.flat_map(top => top.named)).keys()
  generations = named.filter(it => not tops.any(top => top.denies(it)))
  doubtful = tops.filter(top => not tops.any(later => later.vouches_for(top, generations)))
  Restores { generations, doubtful: doubtful.map(top => top.generation), tops }
}

// A tree has the recovery folders of those before it, back to the last restore.
fn Top.vouches_for(self, earlier: Top, restores: [Generation]) -> Bool {
  @is_complete
    and @generation >= earlier.generation
    and not restores.any(it => earlier.generation < it <= @generation)
}

// A root that can be read speaks for itself, whatever a later one has.
fn Top.denies(self, restore: Generation) -> Bool {
  @generation == restore and @is_complete and not @named.has(restore)
}
