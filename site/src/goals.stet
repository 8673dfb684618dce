// Each scene sets a small task, which shows one kind of trade.
import ./scales
import ./scenes { Scene, Shoot }

pub table Goal     | title: Str {
  frozen           | "Frozen"
  long_exposure    | "1 s or longer"
  sharp_foreground | "Sharp foreground"
  well_exposed     | "Well exposed"
}

pub table brief(scene: Scene) -> Str {
  :runner    => "Freeze the runner. Drag the shutter to the left, and watch what pays for the lost light."
  :waterfall => "Turn the water to silk. Narrow the aperture until the ferns are sharp, lock it, and add a dark filter."
  :cyclist   => "Freeze the cyclist at dusk. The zoom runs out of light on the way, so try other equipment."
}

pub fn goals_for(scene: Scene) -> List<Goal> {
  match scene {
    :runner | :cyclist => [:frozen, :well_exposed]
    :waterfall => [:sharp_foreground, :long_exposure, :well_exposed]
  }
}

pub fn Goal.is_met(self, scene: Scene, shoot: Shoot) -> Bool {
  shot = shoot.shot(scene)
  match self {
    :frozen => shot.motion() is :frozen
    :long_exposure => scales.seconds(shot.settings.shutter) >= 1.0
    :sharp_foreground => shot.sharp_zone().has(scene.foreground_distance(shot.camera))
    :well_exposed => shoot.plan.miss() == 0
  }
}
