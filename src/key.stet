// Makes the comparison key, which is the words of the mailing lines with minor differences folded
// away. Two addresses have to match even if a missing comma made one of them split in the wrong
// place, so nothing in the key may show where the street ends and the city begins.

import ./layout { Layout, Piece }
import ./synonyms { plain_terms }
import ./units { needs_no_comma }
import ./vocabulary { Vocabulary }
import ./word { Word }

// `pieces` are in the order of the mailing lines.
pub fn comparison_key(pieces: [Piece], vocabulary: Vocabulary, layout: Layout) -> Text {
  has_region = pieces.any(piece => piece.part == :region)

  // Neighboring names are folded together, since a phrase such as North East may span the split.
  var terms = List<Text>(), names = List<Text>(), last_terms = List<Text>()
  for piece in pieces {
    if piece.part == :country { continue }
    if goes_last(piece, vocabulary, layout) {
      last_terms += piece.words.flat_map(word => unfolded_terms(word, vocabulary))
      continue
    }

    if piece.part == :postal_code and not has_region { standardize_region(edit names, vocabulary) }

    kept = direction_in_name(piece.words, vocabulary)
    for at, word in piece.words {
      is_kept = kept is some((start, end)) and start <= at < end
      if is_name(piece) and not is_kept {
        names.push(word.text)
      } else {
        terms.append(vocabulary.synonyms.folded(names))
        terms.append(unfolded_terms(word, vocabulary))
        names.clear()
      }
    }
  }

  (terms + vocabulary.synonyms.folded(names) + last_terms).join(" ")
}

// Without commas, the words of any of these parts can be taken for another's.
fn is_name(piece: Piece) -> Bool { piece.part is none | some(:street | :city | :region) }

// Finds a direction that begins a street's name, since N St and North St are different streets.
fn direction_in_name(words: [Word], vocabulary: Vocabulary) -> (Int, Int)? {
  start = try words.find_where(word => word.label == :street_name)
  size = try vocabulary.directions.match_start(words[start..].map(word => word.text))
  (start, start + size)
}

// A part that's printed between the street and the city would show the split. But a unit that may
// be read as part of either has to stay between them, so that both readings match.
fn goes_last(piece: Piece, vocabulary: Vocabulary, layout: Layout) -> Bool {
  part = piece.part else return false
  layout.is_before(:house_number, :street)
    and layout.is_before(:street, part)
    and layout.is_before(part, :city)
    and (part is not :unit | :box or needs_no_comma(piece.words, vocabulary))
}

// In "12 Broadway Salem Oregon 97301", no type ends the street, so it has taken in the region too.
// A street and a city need a word each.
fn standardize_region(edit names: List<Text>, vocabulary: Vocabulary) {
  size = vocabulary.regions.match_end(names) else return
  start = names.size - size
  if start >= 2 and vocabulary.regions.standard(names[start..]) is some(region) {
    names = names[..start] + [region]
  }
}

fn unfolded_terms(word: Word, vocabulary: Vocabulary) -> List<Text> {
  is_alike = word.label == :unit_word and vocabulary.alike_unit_words.has(word.text)
  if is_alike { ["#"] } else { plain_terms(word.text) }
}
