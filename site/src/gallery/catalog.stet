import ./doors { doors }
import ./garden { garden }
import ./harbor { harbor }
import ./moon { moon }
import ./shapes { Shape }

pub table Sample | title: Str {
  garden         | "Garden"
  harbor         | "Harbor"
  moon           | "Moon shot"
  doors          | "Six doors"
}

pub table shapes_of(sample: Sample) -> List<Shape> {
  :garden => garden()
  :harbor => harbor()
  :moon   => moon()
  :doors  => doors()
}
