type ClusterSize = Int where 1 <= it <= 5

test "every point is listed once" (points: List<[u16; 2]>, cluster_size: ClusterSize) {
  expect arrange(points, cluster_size).sorted() == List.filled_by(points.size, at => at)
}

test "points that are all alike stay in order" {
  value = u16(each(0, 7, 65_535))
  expect arrange(List.filled(9, [value; 2]), 2) == [0, 1, 2, 3, 4, 5, 6, 7, 8]
}

test "a shuffled grid is cut into squares" {
  points = List.filled_by(256, at => [u16(at * 37 % 16), u16(at * 37 % 256 / 16)])
  for cluster in arrange(points, 16).chunks(16) {
    expect Set.of(cluster.map(at => (points[at][0] / 4, points[at][1] / 4))).size == 1
  }
}
