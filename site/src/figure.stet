// The drawing of one child, whose feet are at the origin.
import ./child { Child, Look }
import ./notes

pub type Pose = waiting | singing | holding

type Hair = bunches | crop | puffs | sweep | bob | curls | bun

table Portrait | skin: Literal | hair_color: Literal | hair: Hair {
  ada          | "#f6cfae"     | "#b4501e"           | :bunches
  bo           | "#eec295"     | "#241f2b"           | :crop
  cleo         | "#8a5638"     | "#241713"           | :puffs
  dev          | "#c08552"     | "#2a1c18"           | :sweep
  esme         | "#f3c9a4"     | "#5c3620"           | :bob
  finn         | "#fadbc2"     | "#dba43c"           | :curls
  gia          | "#d9a06e"     | "#3a2219"           | :bun
  hugo         | "#f0c49d"     | "#7a4a24"           | :sweep
  isla         | "#fadbc2"     | "#e5b955"           | :bunches
  jun          | "#efc79c"     | "#1e1b26"           | :bob
  kofi         | "#7c4c31"     | "#1d1310"           | :curls
  luz          | "#c68b59"     | "#2e1b15"           | :puffs
}

const fringe = "M-22 1C-26-30 26-30 22 1C17-4 14-8 12-12C5-7-8-6-15-11C-17-6-19-2-22 1Z"
const cap = "M-21-2C-24-29 24-29 21-2C19-9 14-13 0-13S-19-9-21-2Z"

table hair_behind(hair: Hair) -> Literal {
  :bunches => "M-18-8C-40-10-36 14-31 18C-22 12-20 4-18-8M18-8C40-10 36 14 31 18C22 12 20 4 18-8"
  :puffs   => "M-31-19a11 11 0 1 0 22 0a11 11 0 1 0-22 0M9-19a11 11 0 1 0 22 0a11 11 0 1 0-22 0"
  :bob     => "M-25 15C-34-36 34-36 25 15C14 21-14 21-25 15Z"
  :bun     => "M-9-26a9 9 0 1 0 18 0a9 9 0 1 0-18 0"
  :curls   => "M-20 2a8 8 0 0 1-2-15a9 9 0 0 1 13-10a11 11 0 0 1 18 0a9 9 0 0 1 13 10a8 8 0 0 1-2 15"
  else     => ""
}

table arms(pose: Pose) -> Literal {
  :waiting => "M-11-45Q-22-38-28-27M11-45Q22-38 28-27"
  :singing => "M-11-45Q-26-46-33-61M11-45Q26-46 33-61"
  :holding => "M-11-45Q-23-36-20-22M11-45Q23-36 20-22"
}

pub view Figure(child: Child, pose: Pose, is_favorite: Bool) {
  live portrait = Portrait.all[child.look]

  <g class="figure {pose.name}">
    if pose != :holding {
      <path class="limb" stroke={@portrait.skin} d="M-7-18V-4M7-18V-4"/>
      <path class="shoes" d="M-7-2h-4M7-2h4"/>
    }
    <g class="body">
      <path class="limb" stroke={@portrait.skin} d={arms(pose)}/>
      <path
        class="shirt"
        style.--hue={notes.hue(child.note)}
        d="M-11-52H11Q16-40 19-19Q0-12-19-19Q-16-40-11-52Z"
      />
      <text class="note" y="-25">{notes.name(child.note)}</text>
      if pose == :holding {
        <path class="limb" stroke={@portrait.skin} d="M-12-17Q-34-14 6-9M12-17Q34-14-6-9"/>
      }
      <g transform="translate(0 -68)">
        <Head look={child.look} pose={pose}/>
        if is_favorite {
          <path class="crown" d="M-13-18L-17-35L-7-28L0-39L7-28L17-35L13-18Z"/>
        }
      </g>
    </g>
  </g>
}

// The head's middle is at the origin.
pub view Head(look: Look, pose: Pose) {
  live portrait = Portrait.all[look]
  live has_fringe = @portrait.hair is :bunches | :sweep | :bob

  <path fill={@portrait.hair_color} d={hair_behind(@portrait.hair)}/>
  <circle r="21" fill={@portrait.skin}/>
  <path fill={@portrait.hair_color} d={if @has_fringe { fringe } else { cap }}/>
  <path class="cheeks" d="M-13 8h0M13 8h0"/>
  match pose {
    :waiting => {
      <path class="eyes" d="M-8 0v1.5M8 0v1.5"/>
      <path class="line" d="M-4 10Q0 14 4 10"/>
    }
    :singing => {
      <path class="line" d="M-11 2Q-8-3-5 2M5 2Q8-3 11 2"/>
      <ellipse class="mouth" cy="11" rx="5" ry="6"/>
    }
    :holding => {
      <path class="line" d="M-11 0Q-8 4-5 0M5 0Q8 4 11 0"/>
      <ellipse class="mouth" cy="11" rx="3" ry="3.6"/>
    }
  }
}
