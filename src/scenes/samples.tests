// Layers that several files of tests survey.
import ./machine { on_machine, put }

// A cleanup layer on a layer of dependencies.
pub fn with_dependencies(scene: fn()) {
  on_machine(() => {
    put("base/engine", 100)
    put("base/demo", 4)
    put("deps/lib", 40)
    put("deps/cache/deb", 30)
    put("clean/.wh.cache")
    put("clean/.wh.demo")
    scene()
  })
}

// How the text begins for those layers.
pub const dependency_findings = """
  Layer  Bytes  Visible  Buried  Folder
      1    104      100       4  base
      2     70       40      30  deps
      3      0        0       0  clean
    All    174      140      34

  Buried files
    Bytes  Layer  Hidden by  Path
       30      2          3  /cache/deb
        4      1          3  /demo


  """

// Of these folders, only apt loses two names and all its bytes.
pub fn with_cleaned_folders(scene: fn()) {
  on_machine(() => {
    put("deps/apt/pkg.bin", 6)
    put("deps/apt/src.bin", 4)
    put("deps/apt/log", 2)
    put("deps/apt/archives/a.deb", 30)
    put("deps/apt/archives/lock")
    put("deps/logs/a", 9)
    put("deps/logs/b", 8)
    put("deps/logs/deep/keep", 1)
    put("deps/tmp/big", 70)
    put("deps/tmp/lock")
    put("clean/apt/.wh.pkg.bin")
    put("clean/apt/.wh.src.bin")
    put("clean/apt/archives/.wh.a.deb")
    put("clean/logs/.wh.a")
    put("clean/logs/.wh.b")
    put("clean/tmp/.wh.big")
    put("trim/apt/log")
    scene()
  })
}
