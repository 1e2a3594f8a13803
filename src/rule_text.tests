test opening {
  :usual  => "Something silver turns in the water."
  :pool   => "Here a net within two letters frightens him."
  :reeds  => "Here he gets as far from your net as he can."
  :rapids => "Here only your last four nets stand."
  :falls  => "Here only a net right on him frightens him."
}
