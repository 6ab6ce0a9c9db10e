// The terms and lemmas that tie each stage of the vector code to `Table.look_up`.
part of lut

// What a preview should show for one channel of a color.
pub spec fn previewed(lookup: Table, input: Color, channel: Int) -> Int {
  color.value_of(lookup.look_up(input)[channel], 255)
}

pub spec fn color_at(levels: [Level], pixel: Int) -> Color {
  [levels[3 * pixel], levels[3 * pixel + 1], levels[3 * pixel + 2]]
}

spec fn edge_end(edge: Int) -> Int {
  edge / 3
    + if edge % 3 == 0 { red_stride } else if edge % 3 == 1 { green_stride } else { blue_stride }
}

spec fn holds_edge(levels: [i16], entries: [Color], edge: Int) -> Bool {
  edge_end(edge) >= node_count or every channel in 0..3 {
    levels[edge_size * edge + 2 * channel] == entries[edge / 3][channel] - bias
      and levels[edge_size * edge + 2 * channel + 1] == entries[edge_end(edge)][channel] - bias
  }
}

// Returns the number of the edge between two neighboring nodes.
spec fn edge_between(start: Int, end: Int) -> Int {
  3 * start
    + if end - start == red_stride { 0 } else if end - start == green_stride { 1 } else { 2 }
}

// Where a path's first and last edges start in `Edges`, and the weights of its four nodes.
spec data Path { first: Int, last: Int, weights: (Int, Int, Int, Int) }

spec fn plain_path(input: Color) -> Path {
  opaque

  (nodes, weights) = path_to(input)
  Path {
    first: edge_size * edge_between(nodes[0], nodes[1]),
    last: edge_size * edge_between(nodes[2], nodes[3]),
    weights: (weights[0], weights[1], weights[2], weights[3]),
  }
}

spec fn lane_path(lanes: Lanes, lane: Int) -> Path {
  Path {
    first: edge_size * (lanes.firsts[lane] + 3 * blue_stride * lanes.planes[lane]),
    last: edge_size * (lanes.lasts[lane] + 3 * blue_stride * lanes.planes[lane]),
    weights: (
      lanes.weights[0][lane],
      lanes.weights[1][lane],
      lanes.weights[2][lane],
      lanes.weights[3][lane],
    ),
  }
}

spec fn stored_path(paths: Paths, pixel: Int) -> Path {
  Path {
    first: paths.first_edges[pixel],
    last: paths.last_edges[pixel],
    weights: (
      paths.first_weights[2 * pixel],
      paths.first_weights[2 * pixel + 1],
      paths.last_weights[2 * pixel],
      paths.last_weights[2 * pixel + 1],
    ),
  }
}

spec fn lane_has_path(lanes: Lanes, lane: Int, input: Color) -> Bool {
  lane_path(lanes, lane) == plain_path(input)
}

spec fn has_path(paths: Paths, pixel: Int, input: Color) -> Bool {
  stored_path(paths, pixel) == plain_path(input)
}

spec fn share(edges: Edges, start: Int, near: Int, far: Int, channel: Int) -> Int {
  edges.levels[start + 2 * channel] * near + edges.levels[start + 2 * channel + 1] * far
}

spec fn blend_sum(edges: Edges, paths: Paths, pixel: Int, channel: Int) -> Int {
  path = stored_path(paths, pixel)
  first = share(edges, path.first, path.weights.0, path.weights.1, channel)
  last = share(edges, path.last, path.weights.2, path.weights.3, channel)
  (rounding + first + last) >> 11
}

spec fn byte_of(sum: Int) -> Int { min(max(sum, 0) / 255, 255) }

spec fn blended(edges: Edges, paths: Paths, pixel: Int, channel: Int) -> Int {
  byte_of(blend_sum(edges, paths, pixel, channel))
}

proof fn blend_is_lookup(edges: Edges, paths: Paths, pixel: Int, input: Color, channel: Int) {
  require 0 <= pixel < batch_size, has_path(paths, pixel, input), 0 <= channel < 3

  claim blended(edges, paths, pixel, channel) == previewed(edges.table, input, channel)

  (nodes, weights) = path_to(input)
  entries = edges.table.entries
  share_of_edge(edges, nodes[0], nodes[1], weights[0], weights[1], channel)
  share_of_edge(edges, nodes[2], nodes[3], weights[2], weights[3], channel)
  sum = weights[0] * entries[nodes[0]][channel]
    + weights[1] * entries[nodes[1]][channel]
    + weights[2] * entries[nodes[2]][channel]
    + weights[3] * entries[nodes[3]][channel]
  level = edges.table.look_up(input)[channel]
  prove level == (sum + spacing / 2) / spacing
}

spec fn is_edge(start: Int, end: Int) -> Bool {
  0 <= start
    and end < node_count
    and (end - start == red_stride or end - start == green_stride or end - start == blue_stride)
}

proof fn share_of_edge(edges: Edges, start: Int, end: Int, near: Int, far: Int, channel: Int) {
  require is_edge(start, end), 0 <= channel < 3

  entries = edges.table.entries
  claim share(edges, edge_size * edge_between(start, end), near, far, channel)
    == near * entries[start][channel] + far * entries[end][channel] - bias * (near + far)

  prove holds_edge(edges.levels, entries, edge_between(start, end))
}
