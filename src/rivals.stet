// Finds the clips that stand in the way of each other's new names.

// The keys of the name that a clip has and of the one that it would get, if it has such names.
pub data NameKeys { old_key: Text?, new_key: Text? }

pub spec fn NameKeys.involves(self, key: Text) -> Bool { @old_key == key or @new_key == key }

// For each clip with a new name, finds the first other clip that has that name or would get it too.
pub fn find_rivals(clips: [NameKeys]) -> List<Size?> {
  claim result.size == clips.size
  claim every at, found in result { is_rival(clips, at, found) }

  var involved = Map<Text, List<Size>>()
  for at, clip in clips {
    invariant is_index(involved, clips, at)

    if clip.old_key is some(key) { involved.get_or_insert(key, []).push(at) }
    if clip.new_key is some(key) { involved.get_or_insert(key, []).push(at) }
  }

  var rivals = List<Size?>()
  for at, clip in clips {
    rivals.push(
      if clip.new_key is some(key) { involved[key].first_where(other => other != at) } else { none }
    )
  }

  rivals
}

// A rival is real, and there's one whenever there could be.
pub spec fn is_rival(clips: [NameKeys], at: Int, found: Size?) -> Bool {
  clip = clips.get(at) else return false
  key = clip.new_key else return found is none
  match found {
    some(rival) => rival != at and rival < clips.size and clips[rival].involves(key)
    none => every other, each in clips { other == at or not each.involves(key) }
  }
}

// Whether the map lists, for each key, just those of the first `count` clips that involve it.
spec fn is_index(involved: Map<Text, List<Size>>, clips: [NameKeys], count: Int) -> Bool {
  count <= clips.size
    and (every at in 0..count {
      (if clips[at].old_key is some(key) { involved.get(key) is some(having) and having.has(at) })
        and if clips[at].new_key is some(key) {
          involved.get(key) is some(wanting) and wanting.has(at)
        }
    })
    and every key, listed in involved {
      every at in listed { at < count and clips[at].involves(key) }
    }
}
