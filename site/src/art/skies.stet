import icons { Icon }
import ../rules/weather { Sky, Winter }

pub view SkyIcon(sky: Sky) {
  match sky {
    :fair => <Icon name={icons.cloud_sun}/>
    :dry => <Icon name={icons.sun}/>
    :wet => <Icon name={icons.cloud_rain}/>
    :cold => <Icon name={icons.wind}/>
  }
}

pub view WinterIcon(winter: Winter) {
  match winter {
    :mild => <Icon name={icons.cloud_moon}/>
    :wet => <Icon name={icons.cloud_rain}/>
    :hard => <Icon name={icons.snowflake}/>
  }
}
