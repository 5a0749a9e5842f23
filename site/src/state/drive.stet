// The drive that's on the bench, and what's been worked out about it.
import ../drawing/paths { sectors_path }
import ../rules/layout { Layout }
import ../rules/samples { make_up }
import ../rules/shape { Kind }
import ../rules/survey { Settings, survey_of }

pub var settings = Settings {}
var errors = make_up(:handling, Layout {}, 7)

pub live layout = @settings.layout
pub live survey = survey_of(@settings, @errors)

// What's drawn of one kind of defect on one surface.
pub data Marks { key kind: Kind, path: Text }

// These are kept for each surface, since a thumbnail and the platter both draw them.
pub live marks = List.filled_by(@layout.surfaces, surface => marks_on(surface))

fn marks_on(surface: Int) -> List<Marks> {
  Kind.all.map(kind => {
    defects = @survey.defects.filter(it => it.surface == surface and it.shape.kind == kind)
    Marks { kind, path: sectors_path(@layout, surface, defects.flat_map(it => it.errors)) }
  })
}
