// Laws about several calls. This module is only here for its proofs, and users can't import it.

import ./continuity { retired_ids_stay }
import ./encoding { Encoding, fields_fix_the_slots, fields_fix_the_word }
import ./following { is_listed, is_matched, unmatched }
import ./lemmas/replaying {
  fields_fix_the_tags, listed_versions_fit, names_fix_the_versions, next_version_differs,
  versions_fix_the_layout,
}
import ./oneword { Field, Id, Layout, LoadError, Variant }
import ./variant { are_distinct, has_name, pattern_count }

part laws/words, laws/lists, laws/renames, laws/steps, laws/releases, laws/checks
