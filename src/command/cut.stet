// `cut`, which gives the cutter a packed file to search.
part of main

fn cut(path: Path?, output: Path?, force: Bool, options: CutOptions) {
  until_stopped(output, () => {
    // Opening a named pipe would wait for its writer.
    name = path else fail Refusal.not_regular
    if io.stat(name) is some(stat) and stat.kind != :file { fail Refusal.not_regular }
    check_apart(name, output)
    file = io.open(name)
    size = file.size()
    with Packed = Opened { file, size } {
      save(output, force, write => cutter.cut(options.from, options.to, write))
    }
  })
}

// A live recording may grow meanwhile, so it's only read up to the size that it had at the start.
unique type Opened { file: io.File, size: Size }

Opened is Packed {
  fn size(self) -> Size { @size }

  fn read(self, at: Size, count: Size) -> List<u8> {
    if at >= @size { return [] }
    @file.read_exact(at, min(count, @size - at)) else fail @file.error(:busy)
  }
}
