/* Printing shows each sheet on a page of its own at its true size, and hides everything else. */

#printer { display: none }

@media print {
  :root, :has(#printer) { margin: 0; padding: 0; background: none; color-scheme: light }

  /* This names what may be printed, so that nothing that's added later can show the answer. */
  body *:not(#printer, #printer *, :has(#printer)), ::backdrop { display: none !important }

  #printer { display: block !important }
  #printer > .leaf { overflow: hidden }
  #printer > .leaf + .leaf { break-before: page }
  #printer > .leaf > svg { display: block !important; max-width: none }

  #printer.a4 { page: a4 }
  #printer.a3 { page: a3 }
  #printer.letter { page: letter }
  #printer.tabloid { page: tabloid }
  #printer.a4.landscape { page: a4-landscape }
  #printer.a3.landscape { page: a3-landscape }
  #printer.letter.landscape { page: letter-landscape }
  #printer.tabloid.landscape { page: tabloid-landscape }
}

@page { margin: 0 }
@page a4 { size: 210mm 297mm }
@page a3 { size: 297mm 420mm }
@page letter { size: 8.5in 11in }
@page tabloid { size: 11in 17in }
@page a4-landscape { size: 297mm 210mm }
@page a3-landscape { size: 420mm 297mm }
@page letter-landscape { size: 11in 8.5in }
@page tabloid-landscape { size: 17in 11in }
