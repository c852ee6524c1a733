// Turns the program's pieces into the shapes that the flat models work with.
import ./flat_model { Shape }
import ./grid { Edge, Point, Side }

fn on_paper(points: [Point]) -> Shape { points.map(p => (p.y - p.x, p.x + p.y)).sorted() }

pub fn line_shape(edge: Edge) -> Shape { on_paper([edge.start, edge.end()]) }

pub fn diamond_shape(edge: Edge) -> Shape {
  on_paper([edge.start, edge.end(), edge.apex(:left), edge.apex(:right)])
}

pub fn triangle_shape(edge: Edge, side: Side) -> Shape {
  on_paper([edge.start, edge.end(), edge.apex(side)])
}
