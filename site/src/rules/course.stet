// The lessons that a drill goes through when nothing goes wrong.
import ./convention { Convention, Dimensions, Extents, c, fortran }
import ./question { Kind, Topic }

// An array as it's set up in Explore.
pub data OwnArray { stated: Convention, extents: Extents }
  where stated.first_position == 0
    and (stated.sizing == :as_written
      or (stated.sizing is :with_halo | :padded and extents.third is none))

pub type Course = both | c_only | fortran_only | halos_and_padding | quiz(OwnArray)

// A stage has one lesson of each kind.
pub data Stage { stated: Convention, dimensions: Dimensions }

pub fn Course.stages(self) -> List<Stage> {
  languages: List<Convention> = match self {
    :both => [c, fortran]
    :c_only => [c]
    :fortran_only => [fortran]
    :halos_and_padding => [
      Convention { ..c, sizing: :with_halo },
      Convention { ..fortran, first_index: 0, sizing: :with_halo },
      Convention { ..c, sizing: :padded },
      Convention { ..fortran, sizing: :padded },
    ]
    :quiz(array) => return [Stage { stated: array.stated, dimensions: array.extents.dimensions() }]
  }

  flat = languages.map(stated => Stage { stated, dimensions: 2 })
  if self == :halos_and_padding { return flat }
  flat + languages.map(stated => Stage { stated, dimensions: 3 })
}

pub fn Course.lessons(self) -> List<Topic> {
  claim if self is :quiz(array) {
    result.map(topic => topic.kind) == [:locate, :slice, :loops] and every topic in result {
      topic.stated == array.stated and (topic.dimensions == 2) == (array.extents.third is none)
    }
  }

  @stages().flat_map(stage => {
    Kind.all.map(kind => Topic { kind, dimensions: stage.dimensions, stated: stage.stated })
  })
}

// The lengths that its lessons keep close to.
pub fn Course.lengths(self) -> Extents? {
  if self is :quiz(array) { array.extents } else { none }
}

expect [Course.both, :c_only, :fortran_only, :halos_and_padding].map(
  course => course.lessons().size
) == [12, 6, 6, 12]
