import icons { Icon }

pub view Legend() {
  <ul class="legend" aria-label="Legend">
    <li class="sample"><span>"cost"</span><strong>"load"</strong></li>
    <li class="swatch level-easy">"under 80%"</li>
    <li class="swatch level-busy">"nearly full"</li>
    <li class="swatch level-over">"overloaded"</li>
    <li class="cut"><Icon name={icons.unplug}/>"cut off"</li>
  </ul>
}
