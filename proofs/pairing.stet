// Why a pairing's ranks match the positions of its two slices.

part of pairing
