test judge {
  :steady(209), :steady(209)                                        => :exact
  :steady(210), :steady(209)                                        => :wrong
  :bot(83, :dearer(:acme, :etch)), :bot(83, :dearer(:etch, :acme))  => :exact
  :bot(84, :dearer(:acme, :etch)), :bot(83, :dearer(:etch, :acme))  => :wrong
  :bot(83, :cheaper(:acme, :etch)), :bot(83, :dearer(:etch, :acme)) => :wrong
  :bot(83, :crash(:acme, :etch, 9)), :bot(83, :crash(:acme, :etch, 10)) => :near
  :bot(84, :crash(:acme, :etch, 9)), :bot(83, :crash(:acme, :etch, 10)) => :wrong
  :bot(83, :crash(:etch, :acme, 10)), :bot(83, :crash(:acme, :etch, 10)) => :wrong
  :bot(83, :spike(:acme, :etch, 10)), :bot(83, :crash(:acme, :etch, 10)) => :wrong
  :bot(83, :one(:acme)), :bot(83, :crash(:acme, :etch, 10))         => :wrong
}
