import system { FakeDisk }
import ./helpers/studies { study_of }

test "whatever the disk does, the file is whole, and the next save works"
    with Fs, Disk, FileInfo, FileControl = FakeDisk.new() {
  path: Path = "study.json"
  versions = [study_of(["1"]), study_of(["10"]), study_of(["10x"]), study_of(["10x", "???"])]
  var (file, _) = open(path)
  file.save(path, versions[0])
  var last_saved = 0
  simulate(() => {
    for version in 1..=2 {
      file.save(path, versions[version]) catch _ { continue }
      last_saved = version
    }
  })

  expect versions[last_saved..].has(open(path).1)
  file.save(path, versions[3])
  expect open(path).1 == versions[3]
}
