// The things to photograph, and the work that's been done on each.
import json { Json }
import ./kits { Kit }
import ./optics { Camera, Speed }
import ./plan { Plan }
import ./scales { exposure }
import ./shot { Shot, Spot }

pub table Scene | title: Str | foreground: Str | background: Str | foreground_share: F64
    | meters_behind: F64 {
  runner    | "Runner"    | "Daisies" | "Fence" | 0.75 | 10.0
  waterfall | "Waterfall" | "Ferns"   | "Pines" | 0.5  | 14.0
  cyclist   | "Cyclist"   | "Cones"   | "Lamps" | 0.7  | 18.0
}

pub Scene is Json

// The foreground stays part of the way to the subject, so the camera can never pass it.
pub fn Scene.foreground_distance(self, camera: Camera) -> F64 { camera.focus() * @foreground_share }

pub fn Scene.background_distance(self, camera: Camera) -> F64 { camera.focus() + @meters_behind }

// What a tight frame closes in on.
table face(scene: Scene) -> Spot {
  :runner    => Spot { across: 0.28, up: 1.68 }
  :waterfall => Spot { across: 0.0, up: 1.68 }
  :cyclist   => Spot { across: 0.42, up: 1.5 }
}

// All that the photographer can change about one scene.
pub data Shoot { plan: Plan, camera: Camera, km_per_hour: Speed }

pub Shoot is Json

// As constants, these are looked up by the build, so opening a scene can't meet a wrong label.
const runner_start = exposure("1/60", "f/8", "100")
const waterfall_start = exposure("1/250", "f/4", "100")
const cyclist_start = exposure("1/30", "f/2.8", "800")
const first_limits = Kit.zoom.limits()

pub fn Shoot.new(scene: Scene) -> Shoot {
  claim result.plan.settings() == result.plan.start and result.plan.miss() == 0

  (start, focal_mm, focus_dm, km_per_hour) = match scene {
    :runner => (runner_start, 135, 140, 18)
    :waterfall => (waterfall_start, 50, 90, 14)
    :cyclist => (cyclist_start, 135, 130, 25)
  }

  camera = Camera { sensor: :full_frame, focal_mm, focus_dm }
  Shoot { plan: Plan(start, first_limits), camera, km_per_hour }
}

pub fn Shoot.shot(self, scene: Scene) -> Shot {
  Shot { camera: @camera, settings: @plan.settings(), km_per_hour: @km_per_hour, face: face(scene) }
}

// Each scene has a shoot of its own, so looking at another one disturbs no lock.
pub data Notebook { scene: Scene = :runner, shoots: Map<Scene, Shoot> = Map() }

pub Notebook is Json

pub fn Notebook.shoot_of(self, scene: Scene) -> Shoot { @shoots.get(scene) else Shoot(scene) }

pub fn Notebook.shoot(self) -> Shoot { @shoot_of(@scene) }

// Brings the saved notebook up to date from a tab's own, in which these scenes have just changed.
pub fn Notebook.save_from(edit self, own: Notebook, changed: [Scene]) {
  claim never panics
  claim @scene == own.scene

  // A saved scene that this tab hasn't just changed may be another tab's newer work, so it stays.
  claim every scene: Scene {
    if (old @shoots).has(scene) and not changed.has(scene) {
      @shoots.get(scene) == (old @shoots).get(scene)
    }
  }

  // A reload would bring back any other scene just as this tab has it.
  claim every scene: Scene {
    if not (old @shoots).has(scene) or changed.has(scene) {
      @shoot_of(scene) == own.shoot_of(scene)
    }
  }

  @scene = own.scene
  for scene in Scene.all {
    is_lost = own.shoots.has(scene) and not @shoots.has(scene)
    if changed.has(scene) or is_lost { @shoots[scene] = own.shoot_of(scene) }
  }
}
