// The million files that the scripts put in a stored index.

import pathindex/stored { StoredIndex }
import ./common { check }

const count = 1_000_000

// The paths are spelled out beforehand, so that a script times only the index.
pub data MillionFiles { folders: List<Text>, paths: List<Text> }

// A hundred files share each folder, and their paths take about 80 bytes.
pub fn MillionFiles.nested_in(top: Str) -> MillionFiles {
  folders = List.filled_by(count / 100, folder => {
    "{top}/srv/www/shop.example.com/static/assets/{folder / 100}/thumbnails/{folder}"
  })

  paths = List.filled_by(count, file => "{folders[file / 100]}/picture-{file}.webp")
  MillionFiles { folders, paths }
}

pub fn MillionFiles.directly_in(folder: Str) -> MillionFiles {
  MillionFiles { folders: [folder], paths: List.filled_by(count, file => "{folder}/{file}") }
}

// Each file's record is its number.
pub fn MillionFiles.put_in(self, edit index: StoredIndex<Text>) {
  for folder in @folders { index.make_folders(folder) }
  for file, path in @paths { index.put(path, "{file}") }
}

pub fn MillionFiles.check_in(self, index: StoredIndex<Text>) {
  for file, path in @paths { check(index.open(path) == "{file}", path) }
}
