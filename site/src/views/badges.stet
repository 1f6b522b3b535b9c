// The small pictures of places and of modes that the sidebar and the forms share.
import colors { Color }
import icons { Icon }
import ../paint/symbols
import ../paint/ways { color_of, legible_on }
import ../rules/link { Mode }
import ../rules/town { Symbol }

pub view SymbolIcon(symbol: Symbol) {
  <svg class="symbol" viewBox="-12 -12 24 24" aria-hidden="true">
    <path d={symbols.outline(symbol)}/>
  </svg>
}

pub view ModeIcon(mode: Mode) {
  <span class="mode" style.color={color_of(mode)}><ModeOutline mode={mode}/></span>
}

pub view LineIcon(mode: Mode, color: Color) {
  <span class="mode line" style.background-color="{color}" style.color="{legible_on(color)}">
    <ModeOutline mode={mode}/>
  </span>
}

view ModeOutline(mode: Mode) {
  match mode {
    :walk => <Icon name={icons.footprints}/>
    :bus => <Icon name={icons.bus}/>
    :train => <Icon name={icons.train_front}/>
    :boots => <BootIcon/>
  }
}

pub view BootIcon() {
  <svg class="symbol boot" viewBox="-12 -12 24 24" aria-hidden="true"><path d={symbols.boot}/></svg>
}
