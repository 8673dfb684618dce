// Which drawings go with which scene.
import icons
import ../scenes { Scene }
import ../shot { Shot }
import ./falls { Falls, SmallFall }
import ./park { Park, Runner }
import ./street { Cyclist, Street }

pub view Drawing(scene: Scene, shot: Shot) {
  live near = scene.foreground_distance(shot.camera)
  live far = scene.background_distance(shot.camera)

  match scene {
    :runner => <Park shot={shot} foreground={@near} background={@far}/>
    :waterfall => <Falls shot={shot} foreground={@near} background={@far}/>
    :cyclist => <Street shot={shot} foreground={@near} background={@far}/>
  }
}

pub view Subject(scene: Scene) {
  match scene {
    :runner => <Runner/>
    :waterfall => <SmallFall/>
    :cyclist => <Cyclist/>
  }
}

pub table foreground_icon(scene: Scene) -> icons.Drawing {
  :runner    => icons.flower_2
  :waterfall => icons.sprout
  :cyclist   => icons.traffic_cone
}

pub table background_icon(scene: Scene) -> icons.Drawing {
  :runner    => icons.fence
  :waterfall => icons.tree_pine
  :cyclist   => icons.lightbulb
}
