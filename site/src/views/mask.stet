import icons { Icon }

// The sign of a mischief maker.
pub view Mask() {
  <span class="mask" role="img" aria-label="mischief maker">
    <Icon name={icons.venetian_mask}/>
  </span>
}
