test "a path visits every chunk once" (hash: u64) {
  for chunk_count in [1, 2, 4, 8, 64, 256] {
    path = List.filled_by(chunk_count, distance => Int(chunk_on_path(hash, distance, chunk_count)))
    expect path.sorted() == List.filled_by(chunk_count, chunk => chunk)
  }
}
