// All that the page knows, and the only ways to change it.
import ./optics { Camera, Speed }
import ./plan { Change }
import ./scenes { Notebook, Scene, Shoot }

var notebook = Notebook {}

pub live scene = @notebook.scene
pub live shoot = @notebook.shoot()
pub live plan = @shoot.plan
pub live camera = @shoot.camera
pub live settings = @plan.settings()
pub live shot = @shoot.shot()

pub fn show(scene: Scene) { @notebook.scene = scene }

pub fn apply(change: Change) { keep(Shoot { ..@shoot, plan: @plan.after(change) }) }

pub fn set_camera(camera: Camera) { keep(Shoot { ..@shoot, camera }) }

pub fn set_speed(km_per_hour: Speed) { keep(Shoot { ..@shoot, km_per_hour }) }

fn keep(changed: Shoot) { @notebook.shoots[@scene] = changed }
