type Change = put_small(u8, Int) | put_large(Size, Int) | keep_copy

test "a trie and its earlier copies each agree with a Map" (changes: List<Change>, other: Size) {
  var trie = Trie<Int>.new(), model = Map<Size, Int>()
  var versions = List<(Trie<Int>, Map<Size, Int>)>()
  for change in changes {
    match change {
      :put_small(key, value) => {
        trie.put(key, value)
        model[key] = value
      }
      :put_large(key, value) => {
        trie.put(key, value)
        model[key] = value
      }
      :keep_copy => versions.push((trie, model))
    }
  }

  keys = model.keys() + [other]
  versions.push((trie, model))
  for (version, expected) in versions {
    expect keys.all(key => version.get(key) == expected.get(key))
  }
}

test "neighboring keys don't disturb each other" {
  var trie = Trie<Int>.new()
  for key in 0..5000 { trie.put(key, -key) }
  for key in 0..5000 { expect trie.get(key) == -key }
  expect trie.get(5000) is none
}
