// Starts the server on data that an older version saved. Each sample has a folder in /old_data,
// whose scene.txt shows what's in it, and a file of tests here with the same name.
import ../scenes

const recorded = embed "../../old_data/"

// A scene has to skip `age`, to get past the time at which the sample was saved.
pub table Sample        | age: Duration {
  first_version         | 5h
  before_moderation     | 1m
  before_stricter_rules | 5h
}

pub fn with_old_data(sample: Sample, scene: fn()) {
  files = recorded
    .filter(((path, _)) => path.starts_with("{sample.name}/data/"))
    .map(((path, bytes)) => (path.trim_prefix("{sample.name}/"), bytes))
  scenes.with_server_on(files, () => {
    scenes.skip_ahead(sample.age)
    scene()
  })
}
