package main

import (
	"context"
	"io"
	"time"
)

// readInputs takes a chunk from each input in turn, until all are at their ends or ctx is done. It
// leaves their sources open, to be closed together.
func (c collector) readInputs(ctx context.Context, inputs []*input) error {
	buffer := make([]byte, chunkSize)
	arrived := time.Now() // The files have arrived already, however long they take to read.
	for atEnds := false; !atEnds; {
		atEnds = true
		for _, in := range inputs {
			size, err := in.awaitChunk(ctx, buffer)
			if err != nil {
				return err
			}
			if size == 0 {
				continue
			}
			atEnds = false
			if err := c.print(c.joiner.Push(in.path, buffer[:size], arrived)); err != nil {
				return err
			}
		}
	}
	return nil
}

// awaitChunk waits for a silent pipe, so it only returns no bytes at the end or once ctx is done.
func (in *input) awaitChunk(ctx context.Context, buffer []byte) (int, error) {
	for ctx.Err() == nil {
		size, err := in.files[0].read(buffer)
		if err == io.EOF {
			break
		}
		if size > 0 || err != nil {
			return size, err
		}
		if err := awaitNextPoll(in); err != nil {
			return 0, err
		}
	}
	return 0, nil
}
