// The small pictures of places and of modes that the sidebar and the forms share.
import icons { Icon }
import ../paint/symbols
import ../paint/ways { color_of }
import ../rules/link { Mode }
import ../rules/town { Symbol }

pub view SymbolIcon(symbol: Symbol) {
  <svg class="symbol" viewBox="-12 -12 24 24" aria-hidden="true">
    <path d={symbols.outline(symbol)}/>
  </svg>
}

pub view ModeIcon(mode: Mode) {
  <span class="mode" style.color={color_of(mode)}>
    match mode {
      :walk => <Icon name={icons.footprints}/>
      :bus => <Icon name={icons.bus}/>
      :train => <Icon name={icons.train_front}/>
      :boots => <BootIcon/>
    }
  </span>
}

pub view BootIcon() {
  <svg class="symbol boot" viewBox="-12 -12 24 24" aria-hidden="true"><path d={symbols.boot}/></svg>
}
